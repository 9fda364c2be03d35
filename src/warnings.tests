// The list's warnings. Those of marks and of shared pins are in marks.tests and packages.tests, and
// circuit.tests has more of those that one sheet decides.

import server/scenarios { CommandResult }
import ./comparisons { Written, expect_as_modeled }
import ./drawing { Drawing }
import ./findings { WarningKind }
import ./helpers { as_json, convert, expect_list, messages, run_on, stereo, summary }
import ./model
import ./random_drawings { random_drawing }

// Their order, and how often each is given

test "each sheet's warnings go kind by kind, and the sheets in the export's order" with scenarios {
  report = expect_list("warnings/order_on_a_sheet")
  expect report.ends_with("4 parts, 0 groups, 4 unconnected pins\n")
}

test "the board's warnings follow all of the sheets' own, kind by kind" with scenarios {
  report = expect_list("warnings/order_after_the_sheets")
  expect report.contains("2 parts, 1 group, 2 unconnected pins\n")
}

test "a sheet's warnings are given once, and an unused sheet is reported" {
  expect messages(convert(stereo).warnings) == [
    "sheet amp at [5, 0]: a wire's end touches nothing",
    "sheet spare: nothing uses this sheet, so its parts are left out",
  ]
}

test "equal warnings are given once, at the first one's place" {
  list = convert(`
    "main": {
      "wires": [[[5, 5], [5, 5]], [[1, 1], [1, 1]]],
      "buses": [[[5, 5], [5, 5]]],
      "labels": [
        {"text": "B", "at": [0, 0]}, {"text": "A", "at": [0, 0]},
        {"text": "B", "at": [0, 0], "scope": "port"}]}
    `)
  expect as_json(list.warnings) == [
    `{"kind":"empty_line","sheet":"main","at":[5,5]}`,
    `{"kind":"empty_line","sheet":"main","at":[1,1]}`,
    `{"kind":"loose_label","sheet":"main","at":[0,0],"name":"B"}`,
    `{"kind":"loose_label","sheet":"main","at":[0,0],"name":"A"}`,
  ]
}

const crossed_twice = `
  {"top": "main", "sheets": {"main": {
    "wires": [[[-20, 0], [0, 0]], [[0, 0], [20, 0]], [[0, -20], [0, 20]]],
    "buses": [[[-20, -20], [0, 0]], [[0, 0], [20, 20]], [[-20, 20], [20, -20]]],
    "labels": [
      {"text": "A", "at": [-20, 0]}, {"text": "A", "at": [20, 0]},
      {"text": "B", "at": [0, -20]}, {"text": "B", "at": [0, 20]},
      {"text": "D[0..1]", "at": [-20, -20]}, {"text": "D[0..1]", "at": [20, 20]},
      {"text": "E[0..1]", "at": [-20, 20]}, {"text": "E[0..1]", "at": [20, -20]}]}}}
  `

test "a doubtful crossing of both wires and buses is reported once" with scenarios {
  stdout = `
    {
      "parts": [],
      "groups": [],
      "unconnected": [],
      "renamed": [],
      "warnings": [
        {"kind":"doubtful_crossing","sheet":"main","at":[0,0]}
      ]
    }

    `
  stderr = `
    warning: sheet main at [0, 0]: lines cross with no dot, so what ends here joins none that goes straight on
    0 parts, 0 groups, 0 unconnected pins

    `
  expect run_on(crossed_twice) == CommandResult { stdout, stderr }
}

// Crossings and dots

test "a wire that bends just where it crosses another isn't joined to it" {
  list = convert(`
    "main": {
      "parts": {
        "R1": {"symbol": "R", "at": [-6, 0]}, "R2": {"symbol": "R", "at": [6, 0]},
        "R3": {"symbol": "R", "at": [-1, 5]}, "R4": {"symbol": "R", "at": [6, -5]}},
      "wires": [[[-5, 0], [5, 0]], [[0, 5], [0, 0]], [[0, 0], [5, -5]]]}
    `)
  expect summary(list) == ["N_R1_2: R1.2 R2.1", "N_R3_2: R3.2 R4.1"]
  expect list.warnings.map(warning => (warning.kind, warning.at?.x, warning.at?.y))
    == [(:doubtful_crossing, 0, 0)]
}

test "a dot that misses a crossing, is on nothing or is where a wire crosses a bus is reported" {
  list = convert(`
    "main": {
      "parts": {"R1": {"symbol": "R", "at": [-51, 0]}, "R2": {"symbol": "R", "at": [9, 60]}},
      "wires": [[[-50, 0], [1, 0]], [[1, 0], [50, 0]], [[10, 60], [0, 50]], [[0, 50], [0, -50]]],
      "buses": [[[30, -20], [30, 20]]],
      "junctions": [[30, 0], [1, 0], [-70, 70], [1, 0]],
      "labels": [
        {"text": "A", "at": [50, 0]}, {"text": "B", "at": [0, -50]},
        {"text": "D[0..1]", "at": [30, -20]}, {"text": "D[0..1]", "at": [30, 20]}]}
    `)
  expect list.groups == []
  expect as_json(list.warnings) == [
    `{"kind":"stray_dot","sheet":"main","at":[-70,70]}`,
    `{"kind":"stray_dot","sheet":"main","at":[1,0]}`,
    `{"kind":"stray_dot","sheet":"main","at":[30,0]}`,
  ]
}

test "a dot isn't stray on a pin, a T of wires or of buses, a corner, a label or a tap" {
  list = convert(`
    "main": {
      "parts": {"R1": {"symbol": "R", "at": [9, 0]}, "R2": {"symbol": "R", "at": [9, 20]}},
      "wires": [[[10, 0], [50, 0]], [[10, 20], [20, 20]], [[20, 20], [20, 0]]],
      "buses": [[[50, -20], [50, 20]], [[50, 10], [70, 10]]],
      "junctions": [[10, 0], [20, 0], [20, 20], [30, 0], [50, 0], [50, 10]],
      "labels": [
        {"text": "D0", "at": [30, 0]}, {"text": "D[0..1]", "at": [50, -20]},
        {"text": "D[0..1]", "at": [50, 20]}, {"text": "D[0..1]", "at": [70, 10]}]}
    `)
  expect summary(list) == ["D0: R1.2 R2.2"]
  expect list.warnings == []
}

// Taps and bundles

test "taps that reach one point of a bus from its two sides are one wire, and are reported" {
  list = convert(`
    "main": {
      "parts": {"R1": {"symbol": "R", "at": [-4, 0]}, "R2": {"symbol": "R", "at": [4, 0]}},
      "wires": [[[-3, 0], [0, 0]], [[0, 0], [3, 0]]],
      "buses": [[[0, -2], [0, 2]]],
      "labels": [
        {"text": "D[0..7]", "at": [0, -2]}, {"text": "D[0..7]", "at": [0, 2]},
        {"text": "D0", "at": [-2, 0]}, {"text": "D1", "at": [2, 0]}]}
    `)
  expect summary(list) == ["D0: R1.2 R2.1"]
  expect as_json(list.warnings) == [
    `{"kind":"joined_members","sheet":"main","name":"D0, D1"}`,
    `{"kind":"joined_taps","sheet":"main","at":[0,0]}`,
  ]
}

test "taps that meet on a bus are reported, straight or slanted, unless their labels agree"
    with scenarios {
  report = expect_list("warnings/taps_that_meet")
  expect report.contains("sheet t at [0, 0]: wires with different labels meet on a bus\n")
}

test "taps in one line that a third wire crosses get the crossing's warning alone" with scenarios {
  _ = expect_list("warnings/taps_crossed_by_a_wire")
}

test "buses that pair bundles in opposite orders are reported, once for all copies" {
  list = convert(`
    "main": {"subsheets": {"a": {"sheet": "swap"}, "b": {"sheet": "swap"}}},
    "swap": {
      "buses": [[[0, 0], [50, 0]], [[0, 20], [50, 20]]],
      "labels": [
        {"text": "D[0..1]", "at": [0, 0]}, {"text": "E[0..1]", "at": [50, 0]},
        {"text": "D[0..1]", "at": [0, 20]}, {"text": "E[1..0]", "at": [50, 20]}],
      "subsheets": {"m": {"sheet": "mem", "pins": {"A[9..10]": [25, 0]}}}},
    "mem": {
      "buses": [[[0, 0], [50, 0]]],
      "labels": [
        {"text": "A[9..10]", "at": [0, 0], "scope": "port"}, {"text": "A[9..10]", "at": [50, 0]}]}
    `)
  expect as_json(list.warnings)
    == [`{"kind":"joined_members","sheet":"swap","name":"A10, A9, D0, D1, E0, E1"}`]
}

test "each connection lists just the members that meet another of their own bundle" {
  list = convert(`
    "main": {
      "wires": [[[0, 0], [30, 0]], [[0, 10], [30, 10]], [[0, 20], [30, 20]]],
      "buses": [[[0, 50], [30, 50]], [[0, 60], [30, 60]]],
      "labels": [
        {"text": "D[0..7]", "at": [0, 50]}, {"text": "D[0..7]", "at": [30, 50]},
        {"text": "E[0..1]", "at": [0, 60]}, {"text": "E[0..1]", "at": [30, 60]},
        {"text": "D5", "at": [0, 0]}, {"text": "D4", "at": [30, 0]},
        {"text": "GND", "at": [15, 0], "scope": "global"},
        {"text": "D2", "at": [0, 10]}, {"text": "D3", "at": [30, 10]}, {"text": "E0", "at": [15, 10]},
        {"text": "D0", "at": [0, 20]}, {"text": "E1", "at": [30, 20]}]}
    `)
  expect as_json(list.warnings) == [
    `{"kind":"joined_members","sheet":"main","name":"D2, D3"}`,
    `{"kind":"joined_members","sheet":"main","name":"D4, D5"}`,
  ]
}

// Global labels

test "global labels that meet through a subsheet are reported" {
  list = convert(`
    "main": {
      "labels": [{"text": "VCC", "at": [0, 0], "scope": "global"}],
      "subsheets": {"a": {"sheet": "short", "pins": {"P": [0, 0]}}}},
    "short": {
      "wires": [[[0, 0], [1, 0]]],
      "labels": [
        {"text": "P", "at": [0, 0], "scope": "port"}, {"text": "GND", "at": [1, 0], "scope": "global"}]}
    `)
  expect messages(list.warnings) == [`board: different global labels are connected: "GND, VCC"`]
}

test "joined members of a global bundle are joined globals too" {
  list = convert(`
    "main": {
      "buses": [[[0, 0], [5, 0]]],
      "wires": [[[0, 2], [5, 2]]],
      "labels": [
        {"text": "D[0..1]", "at": [0, 0], "scope": "global"},
        {"text": "D[0..1]", "at": [5, 0], "scope": "global"},
        {"text": "D0", "at": [0, 2], "scope": "global"},
        {"text": "D1", "at": [5, 2], "scope": "global"}]}
    `)
  expect as_json(list.warnings) == [
    `{"kind":"joined_members","sheet":"main","name":"D0, D1"}`,
    `{"kind":"joined_globals","name":"D0, D1"}`,
  ]
}

test "a local supply that doesn't reach a subsheet's hidden pins is reported" with scenarios {
  report = expect_list("warnings/local_supply")
  expect report.contains(
    "sheet t: a local label isn't connected to another sheet's global one: VCC\n"
  )
}

test "a port is reported once if any copy leaves it apart, and unused sheets don't count"
    with scenarios {
  report = expect_list("warnings/port_apart_in_one_copy")
  expect report.contains("another sheet's global one: VCC\n")
}

// Shorted parts

test "a part or a gate with two pins is reported if they're joined, but not one with three"
    with scenarios {
  report = expect_list("warnings/shorted_parts")
  expect report.contains("board: both pins of a part or a gate are in one group: RN1\n")
}

// On random drawings

fn expect_warnings(source: Drawing) {
  expect Written.of(source, 16).warnings == model.warnings(source, 16)
}

test "the warnings are those that the model finds, on every sheet" (seed: u64) {
  expect_warnings(random_drawing(seed))
}

test "the warnings are those that the model finds, with labels on the wires' ends" (seed: u64) {
  expect_warnings(random_drawing(seed, [:labeled_ends]))
}

test "the warnings are those that the model finds, with members of bundles tied together" (
  seed: u64,
) {
  expect_warnings(random_drawing(seed, [:ties]))
}

test "the warnings are those that the model finds, with buses under the wires' ends" (seed: u64) {
  expect_warnings(random_drawing(seed, [:labeled_ends, :many_buses]))
}

test "the warnings are those that the model finds, with dots all over" (seed: u64) {
  expect_warnings(random_drawing(seed, [:dots]))
}

test "stacked pins get the model's connections, labels and warnings" (seed: u64) {
  expect_as_modeled(random_drawing(seed, [:hidden_pins, :gates, :stacked_pins]))
}

test "the random drawings get every kind of warning, away from the top sheet" {
  var kinds = Set<WarningKind>()
  for seed in 0..40 {
    for warning in Written.of(random_drawing(u64(seed)), 16).warnings {
      if warning.sheet != "top" { kinds.add(warning.kind) }
    }
  }

  // The other kinds need marks and gates.
  expect Set.of(WarningKind.all).difference(kinds).keys()
    == [:loose_no_connect, :joined_by_pin, :connected_no_connect]
  expect Written.of(random_drawing(0, [:hidden_pins, :gates, :marks]), 16).warnings
    .any(each => each.kind == :loose_no_connect and each.sheet != "top")
  expect Written.of(random_drawing(0, [:hidden_pins, :gates]), 16).warnings
    .any(each => each.kind == :joined_by_pin)
  expect Written.of(random_drawing(0, [:hidden_pins, :gates, :marks]), 16).warnings
    .any(each => each.kind == :connected_no_connect)
}
