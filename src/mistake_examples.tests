// The owner's examples of wiring that's probably a mistake, and of channels' names, each run
// through the command.

import server/scenarios { run_command }
import ./main

fn expect_run(source: Str, list: Str, report_line: Str, args: Str = "-") {
  scenarios.run(main.main, autostart: false, () => {
    result = run_command(args, input: source)
    expect result.exit_code == 0 and result.stdout == list
    expect result.stderr.contains("{report_line}\n")
  })
}

test "a local supply that doesn't reach a subsheet's hidden pins is reported" with scenarios {
  source = `
    {
      "top": "t",
      "symbols": {
        "P": {"pins": {"1": [0, 0]}},
        "U": {"pins": {"1": [0, 0]}, "hidden": {"14": "VCC"}}},
      "sheets": {
        "t": {
          "parts": {"J1": {"symbol": "P", "at": [0, 0]}, "C1": {"symbol": "P", "at": [20, 0]}},
          "wires": [[[0, 0], [20, 0]]],
          "labels": [{"text": "VCC", "at": [10, 0]}],
          "subsheets": {"a": {"sheet": "s"}}},
        "s": {
          "parts": {"U1": {"symbol": "U", "at": [0, 0]}, "U2": {"symbol": "U", "at": [20, 0]}}}}}
    `
  list = `
    {
      "parts": [
        {"name":"J1","path":"/","reference":"J1","symbol":"P"},
        {"name":"C1","path":"/","reference":"C1","symbol":"P"},
        {"name":"U1","path":"/a","reference":"U1","symbol":"U"},
        {"name":"U2","path":"/a","reference":"U2","symbol":"U"}
      ],
      "groups": [
        {"name":"VCC","labels":[{"text":"VCC"}],"pins":[{"part":"U1","pin":"14"},{"part":"U2","pin":"14"}]},
        {"name":"VCC_2","labels":[{"text":"VCC","path":"/"}],"pins":[{"part":"J1","pin":"1"},{"part":"C1","pin":"1"}]}
      ],
      "unconnected": [
        {"part":"U1","pin":"1","labels":[]},
        {"part":"U2","pin":"1","labels":[]}
      ],
      "renamed": [
        {"kind":"group","path":"/","from":"VCC","to":"VCC_2"}
      ],
      "warnings": [
        {"kind":"apart_from_global","sheet":"t","name":"VCC"}
      ]
    }

    `
  expect_run(
    source,
    list,
    "sheet t: a local label isn't connected to another sheet's global one: VCC",
  )
}

test "a port is reported once if any copy leaves it apart, and unused sheets don't count"
    with scenarios {
  source = `
    {
      "top": "t",
      "symbols": {"P": {"pins": {"1": [0, 0]}}, "R": {"pins": {"1": [-10, 0], "2": [10, 0]}}},
      "sheets": {
        "t": {
          "labels": [
            {"text": "GND", "at": [0, 0], "scope": "global"},
            {"text": "GND", "at": [20, 0], "scope": "global"},
            {"text": "GND", "at": [40, 0], "scope": "global"},
            {"text": "VCC", "at": [0, 10], "scope": "global"}],
          "subsheets": {
            "a": {"sheet": "s", "pins": {"GND": [0, 0], "VCC": [0, 10]}},
            "b": {"sheet": "s", "pins": {"GND": [20, 0], "VCC": [20, 10]}},
            "c": {"sheet": "s", "pins": {"GND": [40, 0], "VCC": [40, 10]}}}},
        "s": {
          "parts": {"C1": {"symbol": "R", "at": [0, 0]}, "J1": {"symbol": "P", "at": [0, 20]}},
          "labels": [
            {"text": "VCC", "at": [-10, 0], "scope": "port"},
            {"text": "GND", "at": [10, 0], "scope": "port"}, {"text": "EN", "at": [0, 20]}]},
        "spare": {
          "parts": {"J9": {"symbol": "P", "at": [0, 0]}},
          "labels": [{"text": "EN", "at": [0, 0], "scope": "global"}]}}}
    `
  list = `
    {
      "parts": [
        {"name":"C1_a","path":"/a","reference":"C1","symbol":"R"},
        {"name":"J1_a","path":"/a","reference":"J1","symbol":"P"},
        {"name":"C1_b","path":"/b","reference":"C1","symbol":"R"},
        {"name":"J1_b","path":"/b","reference":"J1","symbol":"P"},
        {"name":"C1_c","path":"/c","reference":"C1","symbol":"R"},
        {"name":"J1_c","path":"/c","reference":"J1","symbol":"P"}
      ],
      "groups": [
        {"name":"GND","labels":[{"text":"GND"},{"text":"GND","path":"/a"},{"text":"GND","path":"/b"},{"text":"GND","path":"/c"}],"pins":[{"part":"C1_a","pin":"2"},{"part":"C1_b","pin":"2"},{"part":"C1_c","pin":"2"}]}
      ],
      "unconnected": [
        {"part":"C1_a","pin":"1","labels":[{"text":"VCC"},{"text":"VCC","path":"/a"}]},
        {"part":"J1_a","pin":"1","labels":[{"text":"EN","path":"/a"}]},
        {"part":"C1_b","pin":"1","labels":[{"text":"VCC","path":"/b"}]},
        {"part":"J1_b","pin":"1","labels":[{"text":"EN","path":"/b"}]},
        {"part":"C1_c","pin":"1","labels":[{"text":"VCC","path":"/c"}]},
        {"part":"J1_c","pin":"1","labels":[{"text":"EN","path":"/c"}]}
      ],
      "renamed": [
        {"kind":"part","path":"/a","from":"C1","to":"C1_a"},
        {"kind":"part","path":"/a","from":"J1","to":"J1_a"},
        {"kind":"part","path":"/b","from":"C1","to":"C1_b"},
        {"kind":"part","path":"/b","from":"J1","to":"J1_b"},
        {"kind":"part","path":"/c","from":"C1","to":"C1_c"},
        {"kind":"part","path":"/c","from":"J1","to":"J1_c"}
      ],
      "warnings": [
        {"kind":"unused_sheet","sheet":"spare"},
        {"kind":"apart_from_global","sheet":"s","name":"VCC"}
      ]
    }

    `
  expect_run(source, list, "another sheet's global one: VCC")
}

test "a part or a gate with two pins is reported if they're joined, but not one with three"
    with scenarios {
  source = `
    {
      "top": "t",
      "symbols": {
        "P": {"pins": {"1": [0, 0]}},
        "R": {"pins": {"1": [-10, 0], "2": [10, 0]}},
        "RB": {"pins": {"3": [-10, 0], "4": [10, 0]}},
        "POT": {"pins": {"1": [-10, 0], "2": [0, 10], "3": [10, 0]}}},
      "sheets": {
        "t": {
          "parts": {
            "J1": {"symbol": "P", "at": [-20, 0]},
            "J2": {"symbol": "P", "at": [20, 0]},
            "RN1A": {"symbol": "R", "at": [0, 30], "package": "RN1"},
            "RN1B": {"symbol": "RB", "at": [0, 40], "package": "RN1"},
            "R1": {"symbol": "R", "at": [0, 0]},
            "RV1": {"symbol": "POT", "at": [0, 60]}},
          "wires": [[[-20, 0], [20, 0]], [[0, 70], [10, 60]]],
          "labels": [{"text": "A", "at": [-10, 40]}, {"text": "A", "at": [10, 40]}]}}}
    `
  list = `
    {
      "parts": [
        {"name":"J1","path":"/","reference":"J1","symbol":"P"},
        {"name":"J2","path":"/","reference":"J2","symbol":"P"},
        {"name":"RN1","path":"/","reference":"RN1","gates":[{"name":"RN1A","path":"/","symbol":"R"},{"name":"RN1B","path":"/","symbol":"RB"}]},
        {"name":"R1","path":"/","reference":"R1","symbol":"R"},
        {"name":"RV1","path":"/","reference":"RV1","symbol":"POT"}
      ],
      "groups": [
        {"name":"A","labels":[{"text":"A","path":"/"}],"pins":[{"part":"RN1","pin":"3"},{"part":"RN1","pin":"4"}]},
        {"name":"N_J1_1","labels":[],"pins":[{"part":"J1","pin":"1"},{"part":"J2","pin":"1"},{"part":"R1","pin":"1"},{"part":"R1","pin":"2"}]},
        {"name":"N_RV1_2","labels":[],"pins":[{"part":"RV1","pin":"2"},{"part":"RV1","pin":"3"}]}
      ],
      "unconnected": [
        {"part":"RN1","pin":"1","labels":[]},
        {"part":"RN1","pin":"2","labels":[]},
        {"part":"RV1","pin":"1","labels":[]}
      ],
      "renamed": [],
      "warnings": [
        {"kind":"shorted_part","name":"R1"},
        {"kind":"shorted_part","name":"RN1"}
      ]
    }

    `
  expect_run(source, list, "board: both pins of a part or a gate are in one group: RN1")
}

test "taps that meet on a bus are reported, straight or slanted, unless their labels agree"
    with scenarios {
  source = `
    {
      "top": "t",
      "symbols": {"P": {"pins": {"1": [0, 0]}}},
      "sheets": {
        "t": {
          "parts": {
            "J1": {"symbol": "P", "at": [-10, 0]},
            "J2": {"symbol": "P", "at": [10, 0]},
            "J3": {"symbol": "P", "at": [-10, 10]},
            "J4": {"symbol": "P", "at": [10, 10]},
            "J5": {"symbol": "P", "at": [-10, -20]},
            "J6": {"symbol": "P", "at": [10, -20]}},
          "buses": [[[0, -30], [0, 20]]],
          "wires": [
            [[-10, 0], [0, 0]], [[10, 0], [0, 0]], [[-10, 10], [0, 10]], [[10, 10], [0, 10]],
            [[-10, -20], [0, -10]], [[10, -20], [0, -10]]],
          "labels": [
            {"text": "D[0..7]", "at": [0, 20]}, {"text": "D[0..7]", "at": [0, -30]},
            {"text": "D0", "at": [-5, 0]}, {"text": "D8", "at": [5, 0]},
            {"text": "D1", "at": [-5, 10]}, {"text": "D1", "at": [5, 10]},
            {"text": "D2", "at": [-5, -15]}, {"text": "D9", "at": [5, -15]}]}}}
    `
  list = `
    {
      "parts": [
        {"name":"J1","path":"/","reference":"J1","symbol":"P"},
        {"name":"J2","path":"/","reference":"J2","symbol":"P"},
        {"name":"J3","path":"/","reference":"J3","symbol":"P"},
        {"name":"J4","path":"/","reference":"J4","symbol":"P"},
        {"name":"J5","path":"/","reference":"J5","symbol":"P"},
        {"name":"J6","path":"/","reference":"J6","symbol":"P"}
      ],
      "groups": [
        {"name":"D0","labels":[{"text":"D0","path":"/"},{"text":"D8","path":"/"}],"pins":[{"part":"J1","pin":"1"},{"part":"J2","pin":"1"}]},
        {"name":"D1","labels":[{"text":"D1","path":"/"}],"pins":[{"part":"J3","pin":"1"},{"part":"J4","pin":"1"}]},
        {"name":"D2","labels":[{"text":"D2","path":"/"},{"text":"D9","path":"/"}],"pins":[{"part":"J5","pin":"1"},{"part":"J6","pin":"1"}]}
      ],
      "unconnected": [],
      "renamed": [],
      "warnings": [
        {"kind":"joined_taps","sheet":"t","at":[0,-10]},
        {"kind":"joined_taps","sheet":"t","at":[0,0]}
      ]
    }

    `
  expect_run(source, list, "sheet t at [0, 0]: wires with different labels meet on a bus")
}

test "the four kinds follow all other warnings, in their own order" with scenarios {
  source = `
    {
      "top": "t",
      "symbols": {
        "R": {"pins": {"1": [-10, 0], "2": [10, 0]}},
        "U": {"pins": {"1": [0, 0]}, "hidden": {"14": "VCC"}}},
      "sheets": {
        "t": {
          "parts": {"R1": {"symbol": "R", "at": [0, 0]}},
          "buses": [[[0, -10], [0, 10]]],
          "wires": [[[-10, 0], [0, 0]], [[0, 0], [10, 0]]],
          "no_connects": [[10, 0], [50, 50]],
          "labels": [
            {"text": "D[0..7]", "at": [0, 10]}, {"text": "D[0..7]", "at": [0, -10]},
            {"text": "D0", "at": [-5, 0]}, {"text": "VCC", "at": [5, 0]}],
          "subsheets": {"a": {"sheet": "s"}}},
        "s": {
          "parts": {"U1": {"symbol": "U", "at": [0, 0]}},
          "labels": [
            {"text": "A", "at": [0, 0], "scope": "global"},
            {"text": "B", "at": [0, 0], "scope": "global"}]}}}
    `
  list = `
    {
      "parts": [
        {"name":"R1","path":"/","reference":"R1","symbol":"R"},
        {"name":"U1","path":"/a","reference":"U1","symbol":"U"}
      ],
      "groups": [
        {"name":"D0","labels":[{"text":"D0","path":"/"},{"text":"VCC","path":"/"}],"pins":[{"part":"R1","pin":"1"},{"part":"R1","pin":"2"}]}
      ],
      "unconnected": [
        {"part":"U1","pin":"1","labels":[{"text":"A"},{"text":"B"}]},
        {"part":"U1","pin":"14","labels":[{"text":"VCC"}]}
      ],
      "renamed": [],
      "warnings": [
        {"kind":"loose_no_connect","sheet":"t","at":[50,50]},
        {"kind":"joined_globals","name":"A, B"},
        {"kind":"connected_no_connect","name":"R1/2"},
        {"kind":"apart_from_global","sheet":"t","name":"VCC"},
        {"kind":"shorted_part","name":"R1"},
        {"kind":"joined_taps","sheet":"t","at":[0,0]}
      ]
    }

    `
  expect_run(source, list, "2 parts, 1 group, 2 unconnected pins")
}
