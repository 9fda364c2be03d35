// No-connect marks: which pins they mark, marked pins that are connected, and marks that miss.

import server/scenarios
import ./comparisons { Written, expect_as_modeled }
import ./findings { Warning }
import ./helpers { convert, expect_list, messages, run_on, summary }
import ./model { Model }
import ./netlist { Netlist }
import ./random_drawings { random_drawing }

// Which pins are marked

test "marked pins are listed among the other unconnected ones" with scenarios {
  report = expect_list("marks/among_unconnected")
  expect report.ends_with("2 parts, 1 group, 4 unconnected pins (2 on purpose)\n")
}

test "a mark has to be on the tip where it's placed, and a point given twice is one mark"
    with scenarios {
  report = expect_list("marks/on_the_placed_tip")
  expect report.ends_with("(1 on purpose)\n")
}

test "a pin is marked in every copy, and a mark that misses is reported once if its sheet is used"
    with scenarios {
  report = expect_list("marks/in_every_copy")
  expect report.ends_with("(2 on purpose)\n")
}

test "a shared pin is marked on any of its gates, and a hidden pin has no tip" with scenarios {
  report = expect_list("marks/shared_and_hidden_pins")
  expect report.ends_with("(3 on purpose)\n")
}

test "a subsheet's pin may have a mark, which marks nothing inside" with scenarios {
  report = expect_list("marks/on_a_subsheet_pin")
  expect report.ends_with("(1 on purpose)\n")
}

test "a mark that isn't a point is refused" with scenarios {
  result = run_on(`{"top":"t","sheets":{"t":{"no_connects":[[0,0.5]]}}}`)
  expect result.exit_code == 1 and result.stdout == "" and result.stderr.contains("no_connects")
}

// Marked pins that are connected

test "a marked pin that a wire runs over stays in its group, and is reported" with scenarios {
  report = expect_list("marks/under_a_wire")
  expect report.contains("board: a pin with a no-connect mark is connected: U1/1\n")
}

test "a marked pin that's connected to another stays in its group and is reported, by wire or label" {
  link = each(
    `"wires": [[[1, 0], [4, 0]]]`,
    `"labels": [{"text": "A", "at": [1, 0]}, {"text": "A", "at": [4, 0]}]`,
  )
  (marks, marked) = each(("[[1, 0]]", "R1/2"), ("[[1, 0], [4, 0]]", "R1/2 R2/1"))
  parts = `"parts": {"R1": {"symbol": "R", "at": [0, 0]}, "R2": {"symbol": "R", "at": [5, 0]}}`
  list = convert(`"main": {` + "{parts}, {link}, \"no_connects\": {marks}}")
  warnings = marked.words().map(name => Warning { kind: :connected_no_connect, sheet: none, name })
  expect list.groups.size == 1
  expect list == Netlist { ..convert(`"main": {` + "{parts}, {link}}"), warnings }
}

test "a marked pin is open on purpose only in the copies that leave it open" {
  list = convert(`
    "main": {
      "parts": {"R1": {"symbol": "R", "at": [0, 0]}},
      "subsheets": {
        "a": {"sheet": "amp", "pins": {"IN": [1, 0]}},
        "b": {"sheet": "amp", "pins": {"IN": [9, 9]}}}},
    "amp": {
      "parts": {"R2": {"symbol": "R", "at": [0, 0]}},
      "labels": [{"text": "IN", "at": [-1, 0], "scope": "port"}],
      "no_connects": [[-1, 0]]}
    `)
  expect summary(list) == ["IN: R1.2 R2_a.1"]
  expect list.unconnected.filter(pin => pin.no_connect == true).map(pin => (pin.part, pin.pin))
    == [("R2_b", "1")]
}

test "a marked pin is reported just in the copies that connect it, and so are stacked pins"
    with scenarios {
  report = expect_list("marks/connected_in_one_copy")
  expect report.contains("1 unconnected pin (1 on purpose)\n")
}

// Marks that miss

test "a mark on a wire misses, and doesn't keep it from dangling" with scenarios {
  report = expect_list("marks/on_a_wire")
  expect report.ends_with("(1 on purpose)\n")
}

test "a mark that misses is reported last, and quiets no other warning" {
  list = convert(`
    "main": {
      "junctions": [[5, 5]],
      "labels": [{"text": "A", "at": [5, 5]}],
      "subsheets": {"a": {"sheet": "empty", "pins": {"IN": [0, 0]}}},
      "no_connects": [[5, 5], [0, 0], [-5, 9], [5, 5]]},
    "empty": {"junctions": [[0, 0]], "no_connects": [[0, 0]]}
    `)
  expect messages(list.warnings) == [
    "sheet main at [5, 5]: a label has nothing of its kind to name: A",
    "sheet main: a subsheet's pin has no port inside: a/IN",
    "sheet main at [-5, 9]: a no-connect mark is on no pin",
    "sheet main at [5, 5]: a no-connect mark is on no pin",
    "sheet empty at [0, 0]: a dot joins nothing",
    "sheet empty at [0, 0]: a no-connect mark is on no pin",
  ]
}

// On random drawings

test "drawings with marks get the model's connections, open pins, labels and warnings" (seed: u64) {
  expect_as_modeled(random_drawing(seed, [:hidden_pins, :gates, :marks]))
}

test "marks change nothing in the list but its open pins and their own warnings" (seed: u64) {
  var written = Written.of(random_drawing(seed, [:hidden_pins, :gates, :marks]), 16)
  for edit pin in written.unconnected { pin.no_connect = none }
  written.warnings.retain(warning => warning.kind is not :loose_no_connect | :connected_no_connect)

  expect written == Written.of(random_drawing(seed, [:hidden_pins, :gates]), 16)
}

test "the random drawings mark shared pins, both open ones and connected ones" {
  var open = 0, connected = 0
  for seed in 0..40 {
    source = random_drawing(u64(seed), [:hidden_pins, :gates, :marks])
    expected = Model.of(source)
    for pin in expected.marked_pins.keys().filter(pin => pin.ends_with(" 8")) {
      if expected.pins_connected_to(pin).size == 1 { open += 1 } else { connected += 1 }
    }
  }

  expect open >= 5 and connected >= 5
}
