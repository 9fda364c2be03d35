// The owner's examples of wiring that's probably a mistake, and of channels' names, each run
// through the command.

import server/scenarios { run_command }
import ./main

fn expect_run(source: Str, list: Str, report_line: Str, args: Str = "-") {
  scenarios.run(main.main, autostart: false, () => {
    result = run_command(args, input: source)
    expect result.exit_code == 0 and result.stdout == list
    expect result.stderr.contains("{report_line}\n")
  })
}

test "a marked pin that a wire runs over stays in its group, and is reported" with scenarios {
  source = `
    {
      "top": "t",
      "symbols": {"P": {"pins": {"1": [0, 0]}}},
      "sheets": {
        "t": {
          "parts": {
            "J1": {"symbol": "P", "at": [0, 0]},
            "J2": {"symbol": "P", "at": [20, 0]},
            "U1": {"symbol": "P", "at": [10, 0]}},
          "wires": [[[0, 0], [20, 0]]],
          "no_connects": [[10, 0]]}}}
    `
  list = `
    {
      "parts": [
        {"name":"J1","path":"/","reference":"J1","symbol":"P"},
        {"name":"J2","path":"/","reference":"J2","symbol":"P"},
        {"name":"U1","path":"/","reference":"U1","symbol":"P"}
      ],
      "groups": [
        {"name":"N_J1_1","labels":[],"pins":[{"part":"J1","pin":"1"},{"part":"J2","pin":"1"},{"part":"U1","pin":"1"}]}
      ],
      "unconnected": [],
      "renamed": [],
      "warnings": [
        {"kind":"connected_no_connect","name":"U1/1"}
      ]
    }

    `
  expect_run(source, list, "board: a pin with a no-connect mark is connected: U1/1")
}

test "a marked pin is reported just in the copies that connect it, and so are stacked pins"
    with scenarios {
  source = `
    {
      "top": "t",
      "symbols": {"P": {"pins": {"1": [0, 0]}}, "S": {"pins": {"1": [0, 0], "2": [0, 0]}}},
      "sheets": {
        "t": {
          "parts": {"J1": {"symbol": "P", "at": [0, 0]}, "U2": {"symbol": "S", "at": [50, 0]}},
          "wires": [[[0, 0], [20, 0]]],
          "no_connects": [[50, 0]],
          "subsheets": {
            "a": {"sheet": "s", "pins": {"X": [20, 30]}},
            "b": {"sheet": "s", "pins": {"X": [20, 0]}}}},
        "s": {
          "parts": {"U1": {"symbol": "P", "at": [0, 0]}},
          "labels": [{"text": "X", "at": [0, 0], "scope": "port"}],
          "no_connects": [[0, 0]]}}}
    `
  list = `
    {
      "parts": [
        {"name":"J1","path":"/","reference":"J1","symbol":"P"},
        {"name":"U2","path":"/","reference":"U2","symbol":"S"},
        {"name":"U1_a","path":"/a","reference":"U1","symbol":"P"},
        {"name":"U1_b","path":"/b","reference":"U1","symbol":"P"}
      ],
      "groups": [
        {"name":"X","labels":[{"text":"X","path":"/b"}],"pins":[{"part":"J1","pin":"1"},{"part":"U1_b","pin":"1"}]},
        {"name":"N_U2_1","labels":[],"pins":[{"part":"U2","pin":"1"},{"part":"U2","pin":"2"}]}
      ],
      "unconnected": [
        {"part":"U1_a","pin":"1","labels":[{"text":"X","path":"/a"}],"no_connect":true}
      ],
      "renamed": [
        {"kind":"part","path":"/a","from":"U1","to":"U1_a"},
        {"kind":"part","path":"/b","from":"U1","to":"U1_b"}
      ],
      "warnings": [
        {"kind":"connected_no_connect","name":"U1_b/1"},
        {"kind":"connected_no_connect","name":"U2/1"},
        {"kind":"connected_no_connect","name":"U2/2"}
      ]
    }

    `
  expect_run(source, list, "1 unconnected pin (1 on purpose)")
}
