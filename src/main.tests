// These tests run the real main on a simulated machine.
import server/scenarios { CommandResult, check_all_or_nothing, read_file, run_command }
import ./helpers { run_on, stopped }

const divider = `
  {"top": "main", "symbols": {"R": {"pins": {"1": [-1, 0], "2": [1, 0]}}},
   "sheets": {"main": {
     "parts": {
       "R1": {"symbol": "R", "at": [0, 0], "value": "10k", "footprint": "0603"},
       "R#2": {"symbol": "R", "at": [5, 0]}},
     "wires": [[[1, 0], [4, 0]], [[6, 0], [9, 0]]]}}}
  `

const divider_list = `
  {
    "parts": [
      {"name":"R1","path":"/","reference":"R1","symbol":"R","value":"10k","footprint":"0603"},
      {"name":"R_2","path":"/","reference":"R#2","symbol":"R"}
    ],
    "groups": [
      {"name":"N_R1_2","labels":[],"pins":[{"part":"R1","pin":"2"},{"part":"R_2","pin":"1"}]}
    ],
    "unconnected": [
      {"part":"R1","pin":"1","labels":[]},
      {"part":"R_2","pin":"2","labels":[]}
    ],
    "renamed": [
      {"kind":"part","path":"/","from":"R#2","to":"R_2"}
    ],
    "warnings": [
      {"kind":"dangling_wire","sheet":"main","at":[9,0]}
    ]
  }

  `

const divider_report = `
  warning: sheet main at [9, 0]: a wire's end touches nothing
  renamed part "R#2" in / to R_2
  2 parts, 1 group, 2 unconnected pins

  `

fn with_tool(scene: fn()) {
  files: [(Str, [u8])] = [("in.json", divider), ("old.json", "old\n")]
  scenarios.run(main, autostart: false, files: files, scene)
}

test "the list goes to standard output, and the report to standard error" with scenarios {
  with_tool(() => {
    expect run_command("in.json") == CommandResult { stdout: divider_list, stderr: divider_report }
    expect run_command("- --quiet", input: divider) == CommandResult { stdout: divider_list }
  })
}

const readme: [u8] = embed "../README.md"
const first_example: [u8] = embed "../examples/two_loads.json"

test "README.md shows its example's drawing, and just what that prints" with scenarios {
  result = run_on(first_example)
  expect result.exit_code == 0
  for shown in [first_example.utf8_lossy(), result.stdout, result.stderr] {
    expect readme.utf8_lossy().split_text("```").any(block => block.cut('\n').1 == shown)
  }
}

const example: [u8] = embed "../examples/stereo.json"
const example_list: [u8] = embed "../examples/stereo.list.json"

test "the larger example gives the list that's kept beside it" with scenarios {
  with_tool(() => {
    result = run_command("- --quiet", input: example)
    expect result.exit_code == 0 and result.stdout.bytes == example_list
  })
}

test "--out saves the list" with scenarios {
  with_tool(() => {
    expect run_command("in.json -q --out old.json") == CommandResult {}
    expect read_file("old.json") == divider_list
  })
}

test "whatever fails, the file is the old one or the new one" with scenarios {
  with_tool(() => check_all_or_nothing("in.json -q --out old.json"))
}

test "a drawing that's refused exits with 1, and leaves the old list alone" with scenarios {
  with_tool(() => {
    expect run_command("- -o old.json", input: divider.replace("[5, 0]", `[5, 0], "rotation": 45`))
      == stopped(1, `line 5: "sheets.main.parts.R#2.rotation": must be 0, 90, 180 or 270`)
    expect run_command("- -o old.json", input: `{"top": "a", "sheets": {}}`)
      == stopped(1, "the top sheet a isn't defined")
    expect run_command("in.json -o old.json --max-name 1")
      == stopped(1, `--max-name 1 leaves no free name for "R#2"`)
    expect read_file("old.json") == "old\n"
  })
}

test "a wrong command line exits with 2, and a failed write with 3" with scenarios {
  with_tool(() => {
    expect run_command("none.json") == stopped(2, `"none.json": no such file or folder`)
    expect run_command("in.json -o ./in.json") == stopped(2, "--out is the drawing itself")
    expect read_file("in.json") == divider
    expect run_command("in.json --max-name 0").exit_code == 2
    expect run_command("").exit_code == 2
    expect run_command("in.json -o none/out.json").exit_code == 3
  })
}

test "--out can't be the drawing's file by the very same name" with scenarios {
  with_tool(() => {
    expect run_command("in.json --out in.json") == stopped(2, "--out is the drawing itself")
    expect read_file("in.json") == divider
  })
}

test "--out can't be the drawing that comes from standard input" with scenarios {
  with_tool(() => {
    expect run_command("- -q -o in.json", input: divider)
      == stopped(2, "--out is the drawing itself")
    expect read_file("in.json") == divider
  })
}
