// The owner's examples of no-connect marks, each run through the command.

import server/scenarios { run_command }
import ./main

fn expect_run(source: Str, list: Str, report_end: Str) {
  scenarios.run(main.main, autostart: false, () => {
    result = run_command("-", input: source)
    expect result.exit_code == 0 and result.stdout == list
    expect result.stderr.ends_with("{report_end}\n")
  })
}

test "marked pins are listed among the other unconnected ones" with scenarios {
  source = `
    {
      "top": "t",
      "symbols": {
        "J": {"pins": {"1": [0, 0], "2": [0, -10], "3": [0, -20], "4": [0, -30]}},
        "R": {"pins": {"1": [-10, 0], "2": [10, 0]}}},
      "sheets": {
        "t": {
          "parts": {"J1": {"symbol": "J", "at": [0, 0]}, "R1": {"symbol": "R", "at": [30, 0]}},
          "wires": [[[0, 0], [20, 0]]],
          "no_connects": [[0, -30], [0, -10]]}}}
    `
  list = `
    {
      "parts": [
        {"name":"J1","path":"/","reference":"J1","symbol":"J"},
        {"name":"R1","path":"/","reference":"R1","symbol":"R"}
      ],
      "groups": [
        {"name":"N_J1_1","labels":[],"pins":[{"part":"J1","pin":"1"},{"part":"R1","pin":"1"}]}
      ],
      "unconnected": [
        {"part":"J1","pin":"2","labels":[],"no_connect":true},
        {"part":"J1","pin":"3","labels":[]},
        {"part":"J1","pin":"4","labels":[],"no_connect":true},
        {"part":"R1","pin":"2","labels":[]}
      ],
      "renamed": [],
      "warnings": []
    }

    `
  expect_run(source, list, "2 parts, 1 group, 4 unconnected pins (2 on purpose)")
}

test "a mark has to be on the tip where it's placed, and a point given twice is one mark"
    with scenarios {
  source = `
    {
      "top": "t",
      "symbols": {"Q": {"pins": {"B": [-10, 0], "C": [5, 10], "E": [5, -10]}}},
      "sheets": {
        "t": {
          "parts": {"Q1": {"symbol": "Q", "at": [100, 100], "mirror": true, "rotation": 90}},
          "no_connects": [[105, 110], [90, 95], [90, 95], [105, 110], [100, 111]]}}}
    `
  list = `
    {
      "parts": [
        {"name":"Q1","path":"/","reference":"Q1","symbol":"Q"}
      ],
      "groups": [],
      "unconnected": [
        {"part":"Q1","pin":"B","labels":[]},
        {"part":"Q1","pin":"C","labels":[],"no_connect":true},
        {"part":"Q1","pin":"E","labels":[]}
      ],
      "renamed": [],
      "warnings": [
        {"kind":"loose_no_connect","sheet":"t","at":[100,111]},
        {"kind":"loose_no_connect","sheet":"t","at":[105,110]}
      ]
    }

    `
  expect_run(source, list, "(1 on purpose)")
}

test "a pin is marked in every copy, and a mark that misses is reported once if its sheet is used"
    with scenarios {
  source = `
    {
      "top": "t",
      "symbols": {"J": {"pins": {"1": [0, 0], "2": [0, -10], "3": [0, -20], "4": [0, -30]}}},
      "sheets": {
        "t": {"subsheets": {"left": {"sheet": "io"}, "right": {"sheet": "io"}}},
        "io": {
          "parts": {"J1": {"symbol": "J", "at": [0, 0]}},
          "wires": [[[0, 0], [0, -10]]],
          "labels": [{"text": "SPARE", "at": [0, -20]}],
          "no_connects": [[0, -20], [1, -30]]},
        "old": {"no_connects": [[5, 5]]}}}
    `
  list = `
    {
      "parts": [
        {"name":"J1_left","path":"/left","reference":"J1","symbol":"J"},
        {"name":"J1_right","path":"/right","reference":"J1","symbol":"J"}
      ],
      "groups": [
        {"name":"N_J1_left_1","labels":[],"pins":[{"part":"J1_left","pin":"1"},{"part":"J1_left","pin":"2"}]},
        {"name":"N_J1_right_1","labels":[],"pins":[{"part":"J1_right","pin":"1"},{"part":"J1_right","pin":"2"}]}
      ],
      "unconnected": [
        {"part":"J1_left","pin":"3","labels":[{"text":"SPARE","path":"/left"}],"no_connect":true},
        {"part":"J1_left","pin":"4","labels":[]},
        {"part":"J1_right","pin":"3","labels":[{"text":"SPARE","path":"/right"}],"no_connect":true},
        {"part":"J1_right","pin":"4","labels":[]}
      ],
      "renamed": [
        {"kind":"part","path":"/left","from":"J1","to":"J1_left"},
        {"kind":"part","path":"/right","from":"J1","to":"J1_right"}
      ],
      "warnings": [
        {"kind":"loose_no_connect","sheet":"io","at":[1,-30]},
        {"kind":"unused_sheet","sheet":"old"}
      ]
    }

    `
  expect_run(source, list, "(2 on purpose)")
}

test "a shared pin is marked on any of its gates, and a hidden pin has no tip" with scenarios {
  source = `
    {
      "top": "t",
      "symbols": {
        "A": {"pins": {"1": [10, 0], "8": [0, 10]}, "shared": ["8"], "hidden": {"4": "GND"}},
        "B": {"pins": {"7": [10, 0], "8": [0, 10]}, "shared": ["8"]}},
      "sheets": {
        "t": {
          "parts": {
            "U1A": {"symbol": "A", "at": [0, 0], "package": "U1"},
            "U1B": {"symbol": "B", "at": [50, 0], "package": "U1"},
            "U2A": {"symbol": "A", "at": [0, 50], "package": "U2"},
            "U2B": {"symbol": "B", "at": [50, 50], "package": "U2"}},
          "no_connects": [[50, 10], [0, 60], [50, 60], [60, 50], [0, 0]]}}}
    `
  list = `
    {
      "parts": [
        {"name":"U1","path":"/","reference":"U1","gates":[{"name":"U1A","path":"/","symbol":"A"},{"name":"U1B","path":"/","symbol":"B"}]},
        {"name":"U2","path":"/","reference":"U2","gates":[{"name":"U2A","path":"/","symbol":"A"},{"name":"U2B","path":"/","symbol":"B"}]}
      ],
      "groups": [
        {"name":"GND","labels":[{"text":"GND"}],"pins":[{"part":"U1","pin":"4"},{"part":"U2","pin":"4"}]}
      ],
      "unconnected": [
        {"part":"U1","pin":"1","labels":[]},
        {"part":"U1","pin":"8","labels":[],"no_connect":true},
        {"part":"U1","pin":"7","labels":[]},
        {"part":"U2","pin":"1","labels":[]},
        {"part":"U2","pin":"8","labels":[],"no_connect":true},
        {"part":"U2","pin":"7","labels":[],"no_connect":true}
      ],
      "renamed": [],
      "warnings": [
        {"kind":"loose_no_connect","sheet":"t","at":[0,0]}
      ]
    }

    `
  expect_run(source, list, "(3 on purpose)")
}

test "a mark on a wire misses, and doesn't keep it from dangling" with scenarios {
  source = `
    {
      "top": "t",
      "symbols": {"R": {"pins": {"1": [-10, 0], "2": [10, 0]}}},
      "sheets": {
        "t": {
          "parts": {"R1": {"symbol": "R", "at": [0, 0]}},
          "wires": [[[10, 0], [20, 0]], [[-10, 0], [-20, 0]]],
          "no_connects": [[20, 0], [-10, 0], [15, 0], [15, -5]]}}}
    `
  list = `
    {
      "parts": [
        {"name":"R1","path":"/","reference":"R1","symbol":"R"}
      ],
      "groups": [],
      "unconnected": [
        {"part":"R1","pin":"1","labels":[],"no_connect":true},
        {"part":"R1","pin":"2","labels":[]}
      ],
      "renamed": [],
      "warnings": [
        {"kind":"dangling_wire","sheet":"t","at":[-20,0]},
        {"kind":"dangling_wire","sheet":"t","at":[20,0]},
        {"kind":"loose_no_connect","sheet":"t","at":[15,-5]},
        {"kind":"loose_no_connect","sheet":"t","at":[15,0]},
        {"kind":"loose_no_connect","sheet":"t","at":[20,0]}
      ]
    }

    `
  expect_run(source, list, "(1 on purpose)")
}

test "a subsheet's pin may have a mark, which marks nothing inside" with scenarios {
  source = `
    {
      "top": "t",
      "symbols": {"R": {"pins": {"1": [-10, 0], "2": [10, 0]}}},
      "sheets": {
        "t": {
          "subsheets": {
            "a": {"sheet": "s", "pins": {"IN": [0, 0], "EN": [0, 10], "D[0..1]": [0, 20]}}},
          "no_connects": [[0, 0], [0, 20], [0, 5]]},
        "s": {
          "parts": {"R1": {"symbol": "R", "at": [0, 0]}},
          "labels": [
            {"text": "IN", "at": [-10, 0], "scope": "port"},
            {"text": "D[0..1]", "at": [0, 30], "scope": "port"}],
          "buses": [[[0, 30], [10, 30]]],
          "no_connects": [[10, 0]]}}}
    `
  list = `
    {
      "parts": [
        {"name":"R1","path":"/a","reference":"R1","symbol":"R"}
      ],
      "groups": [],
      "unconnected": [
        {"part":"R1","pin":"1","labels":[{"text":"IN","path":"/a"}]},
        {"part":"R1","pin":"2","labels":[],"no_connect":true}
      ],
      "renamed": [],
      "warnings": [
        {"kind":"pin_without_port","sheet":"t","name":"a/EN"},
        {"kind":"loose_no_connect","sheet":"t","at":[0,5]},
        {"kind":"dangling_bus","sheet":"s","at":[10,30]}
      ]
    }

    `
  expect_run(source, list, "(1 on purpose)")
}

test "a mark that isn't a point is refused" with scenarios {
  scenarios.run(main.main, autostart: false, () => {
    result = run_command("-", input: `{"top":"t","sheets":{"t":{"no_connects":[[0,0.5]]}}}`)
    expect result.exit_code == 1 and result.stdout == "" and result.stderr.contains("no_connects")
  })
}
