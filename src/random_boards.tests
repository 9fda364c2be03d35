// Compares what the program writes with the model, on crowded random drawings.

import json { Json }
import ./drawing { Drawing }
import ./findings { Problem, Warning, WarningKind }
import ./model { Model }
import ./netlist { Netlist }
import ./random_drawings { random_drawing }

// What the layout tool would read back.
data Written is Json {
  parts: List<netlist.Part>,
  groups: List<netlist.Group>,
  unconnected: List<netlist.UnconnectedPin>,
  renamed: List<netlist.Rename>,
  warnings: List<Warning>,
}

type Length = Int where 4 <= it <= 16

fn Written.of(source: Drawing, max_length: Length) -> Written {
  json.decode_strict<Written>(Netlist.of(drawing.parse(json.encode(source)), max_length).to_json())
}

fn Written.model_key(self, name: Str, pin: Str) -> Text {
  part = @parts.first_where(each => each.name == name) else panic("a pin's part is listed")
  "{part.path else "global"} {part.reference} {pin}"
}

fn expect_connections(written: Written, expected: Model) {
  grouped = written.groups.map(group => group.pins.map(pin => written.model_key(pin.part, pin.pin)))
  alone = written.unconnected.map(pin => written.model_key(pin.part, pin.pin))

  expect (grouped.flat_map(pins => pins) + alone).sorted() == expected.pins.sorted()
  for pins in grouped {
    expect pins.size >= 2 and pins.sorted() == expected.pins_connected_to(pins[0])
  }

  for pin in alone { expect expected.pins_connected_to(pin) == [pin] }

  for pins in grouped + [alone] { expect pins == expected.pins.filter(pin => pins.has(pin)) }
}

test "every pin is listed once, with just the pins that the model connects it to" (
  seed: u64,
  max_length: Length,
) {
  source = random_drawing(seed)
  expect_connections(Written.of(source, max_length), Model.of(source))
}

test "the written names are short and distinct, and each change is reported" (
  seed: u64,
  max_length: Length,
) {
  written = Written.of(random_drawing(seed), max_length)
  for given in [written.parts.map(part => part.name), written.groups.map(group => group.name)] {
    expect given.all(name => name.size <= max_length)
    expect Set.of(given.map(name => name.upper_ascii())).size == given.size
  }

  drawn_and_given = written.parts.map(part => ("{part.reference}", part.name))
    + written.groups.filter_map(group => ("{try group.labels.first()?.text}", group.name))
  expect written.renamed.map(rename => (rename.from, rename.to))
    == drawn_and_given.filter(((drawn, given)) => drawn != given)
}

test "parts and groups get the names that the model gives them" (seed: u64) {
  max_length = each(4..8)
  written = Written.of(random_drawing(seed, [:rival_names]), max_length)
  parts = written.parts.map(part => model.Unnamed { text: part.reference, path: part.path })
  groups = written.groups.map(group => {
    if group.labels.first() is some(label) {
      model.Unnamed { text: label.text, path: label.path }
    } else {
      pin = group.pins[0]
      model.Unnamed { text: "N_{pin.part}_{pin.pin}", path: none, is_drawn: false }
    }
  })

  expect written.parts.map(part => part.name) == model.chosen_names(parts, max_length)
  expect written.groups.map(group => group.name) == model.chosen_names(groups, max_length)
}

fn model_labels(labels: [netlist.Label]) -> List<model.Label> {
  labels.map(label => ("{label.text}", label.path))
}

fn expect_labels(written: Written, expected: Model) {
  for pin in written.unconnected {
    expect model_labels(pin.labels) == expected.labels_on(written.model_key(pin.part, pin.pin))
  }

  for at, group in written.groups {
    (labels, pin) = (model_labels(group.labels), group.pins[0])
    expect labels == expected.labels_on(written.model_key(pin.part, pin.pin))
    if at > 0 and labels.first() is some(label) {
      expect model_labels(written.groups[at - 1].labels).first() is some(earlier)
        and model.precedes(earlier, label)
    }
  }
}

test "labels and groups are listed in the model's order" (seed: u64) {
  source = random_drawing(seed)
  expect_labels(Written.of(source, 16), Model.of(source))
}

// Each labeled group's name, with the pins that it names.
fn Written.labeled_groups(self) -> List<(Text, List<Text>)> {
  @groups.filter(group => not group.labels.is_empty()).map(group => {
    (group.name, group.pins.map(pin => @model_key(pin.part, pin.pin)).sorted())
  })
}

test "listing subsheets in another order renames no labeled group" (
  seed: u64,
  max_length: Length,
  is_reversed: [Bool; 2],
) {
  source = random_drawing(seed)
  var reordered = copy source
  for at, name in ["top", "middle"] {
    if is_reversed[at] {
      entries = source.sheets[name].subsheets.map((key, subsheet) => (key, subsheet))
      reordered.sheets[name].subsheets = Map.of_pairs(entries.reversed())
    }
  }

  expect Written.of(reordered, max_length).labeled_groups()
    == Written.of(source, max_length).labeled_groups()
}

fn expect_warnings(source: Drawing) {
  expect Written.of(source, 16).warnings == model.warnings(source, 16)
}

test "the warnings are those that the model finds, on every sheet" (seed: u64) {
  expect_warnings(random_drawing(seed))
}

test "the warnings are those that the model finds, with labels on the wires' ends" (seed: u64) {
  expect_warnings(random_drawing(seed, [:labeled_ends]))
}

test "the warnings are those that the model finds, with members of bundles tied together" (
  seed: u64,
) {
  expect_warnings(random_drawing(seed, [:ties]))
}

test "the warnings are those that the model finds, with buses under the wires' ends" (seed: u64) {
  expect_warnings(random_drawing(seed, [:labeled_ends, :many_buses]))
}

test "the warnings are those that the model finds, with dots all over" (seed: u64) {
  expect_warnings(random_drawing(seed, [:dots]))
}

fn expect_as_modeled(source: Drawing) {
  (written, expected) = (Written.of(source, 16), Model.of(source))
  expect_connections(written, expected)
  expect_labels(written, expected)
  for pin in written.unconnected {
    is_marked = expected.marked_pins.has(written.model_key(pin.part, pin.pin))
    expect pin.no_connect == if is_marked { true } else { none }
  }

  expect written.warnings == model.warnings(source, 16)
}

test "hidden pins get the model's connections, labels and warnings" (seed: u64) {
  expect_as_modeled(random_drawing(seed, [:hidden_pins]))
}

test "packages get the model's connections, labels and warnings" (seed: u64) {
  expect_as_modeled(random_drawing(seed, [:hidden_pins, :gates]))
}

test "stacked pins get the model's connections, labels and warnings" (seed: u64) {
  expect_as_modeled(random_drawing(seed, [:hidden_pins, :gates, :stacked_pins]))
}

test "the parts and their gates are the model's, in its order" (seed: u64) {
  source = random_drawing(seed, [:hidden_pins, :gates])
  (written, expected) = (Written.of(source, 16).parts, model.parts(source))
  expect written.size == expected.size
  for at, part in written {
    (drawn, first) = (expected[at], expected[at][0])
    expect "{part.path else "global"} {part.reference}" == first.owner()
    expect part.value == drawn.filter_map(each => each.part.value).first()
    expect part.footprint == drawn.filter_map(each => each.part.footprint).first()
    if first.part.package is none {
      expect part.symbol == first.part.symbol and part.gates is none
    } else {
      gates = drawn.map(each => netlist.Gate {
        name: each.key,
        path: each.path,
        symbol: each.part.symbol,
      })

      expect part.symbol is none and part.gates == gates
    }
  }

  unnamed = written.map(part => model.Unnamed { text: part.reference, path: part.path })
  expect written.map(part => part.name) == model.chosen_names(unnamed, 16)
}

test "drawings with marks get the model's connections, open pins, labels and warnings" (seed: u64) {
  expect_as_modeled(random_drawing(seed, [:hidden_pins, :gates, :marks]))
}

test "marks change nothing in the list but its open pins and their own warnings" (seed: u64) {
  var written = Written.of(random_drawing(seed, [:hidden_pins, :gates, :marks]), 16)
  for edit pin in written.unconnected { pin.no_connect = none }
  written.warnings.retain(warning => warning.kind is not :loose_no_connect | :connected_no_connect)

  expect written == Written.of(random_drawing(seed, [:hidden_pins, :gates]), 16)
}

test "the random drawings mark shared pins, both open ones and connected ones" {
  var open = 0, connected = 0
  for seed in 0..40 {
    source = random_drawing(u64(seed), [:hidden_pins, :gates, :marks])
    expected = Model.of(source)
    for pin in expected.marked_pins.keys().filter(pin => pin.ends_with(" 8")) {
      if expected.pins_connected_to(pin).size == 1 { open += 1 } else { connected += 1 }
    }
  }

  expect open >= 5 and connected >= 5
}

test "the random drawings get every kind of warning, away from the top sheet" {
  var kinds = Set<WarningKind>()
  for seed in 0..40 {
    for warning in Written.of(random_drawing(u64(seed)), 16).warnings {
      if warning.sheet != "top" { kinds.add(warning.kind) }
    }
  }

  // The other kinds need marks and gates.
  expect Set.of(WarningKind.all).difference(kinds).keys()
    == [:loose_no_connect, :joined_by_pin, :connected_no_connect]
  expect Written.of(random_drawing(0, [:hidden_pins, :gates, :marks]), 16).warnings
    .any(each => each.kind == :loose_no_connect and each.sheet != "top")
  expect Written.of(random_drawing(0, [:hidden_pins, :gates]), 16).warnings
    .any(each => each.kind == :joined_by_pin)
  expect Written.of(random_drawing(0, [:hidden_pins, :gates, :marks]), 16).warnings
    .any(each => each.kind == :connected_no_connect)
}

// Whether fewer pins are connected once the bundles of this width lose their labels.
fn joins_pins_by_bundle(source: Drawing, width: Int) -> Bool {
  var without = copy source
  for _, edit sheet in without.sheets {
    sheet.labels.retain(label => model.members(label.text).size != width)
  }

  Written.of(without, 16).groups.sum(group => group.pins.size)
    < Written.of(source, 16).groups.sum(group => group.pins.size)
}

test "the random drawings connect pins through bundles of each width" {
  width = each(1..5)
  seeds = List.filled_by(40, seed => u64(seed))
  expect seeds.any(seed => joins_pins_by_bundle(random_drawing(seed), width))
}

fn refusal(source: Drawing) -> Problem? {
  _ = Written.of(source, 16) catch Problem(problem) { return problem }
  none
}

test "a drawing is refused just if the model finds a reason, and for one of those" (seed: u64) {
  source = random_drawing(seed, [:risky_edits])
  reasons = model.problems(source)
  if refusal(source) is some(problem) { expect reasons.has(problem) } else { expect reasons == [] }
}

test "the risky drawings are refused for every reason but size, and some are accepted" {
  outcomes = List.filled_by(200, seed => refusal(random_drawing(u64(seed), [:risky_edits])))
  expect outcomes.count(outcome => outcome is none) >= 40
  expect outcomes.any(outcome => outcome is some(:unknown_top(_)))
  expect outcomes.any(outcome => outcome is some(:unknown_sheet(_, _, _)))
  expect outcomes.any(outcome => outcome is some(:contains_itself(_)))
  expect outcomes.any(outcome => outcome is some(:unknown_symbol(_, _, _)))
  expect outcomes.any(outcome => outcome is some(:pin_out_of_range(_, _)))
  expect outcomes.any(outcome => outcome is some(:malformed_bundle(_, _)))
  expect outcomes.any(outcome => outcome is some(:unequal_widths(_, _, _)))
  expect outcomes.any(outcome => outcome is some(:crossed_members(_, _)))
  expect outcomes.any(outcome => outcome is some(:hidden_pin_has_tip(_, _)))
  expect outcomes.any(outcome => outcome is some(:hidden_bundle(_, _, _)))
}

test "gates are refused just if the model finds a reason, and for one of those" (seed: u64) {
  source = random_drawing(seed, [:hidden_pins, :gates, :risky_gate])
  reasons = model.problems(source)
  if refusal(source) is some(problem) { expect reasons.has(problem) } else { expect reasons == [] }
}

test "the risky gates are refused for every reason, and some are accepted" {
  outcomes = List.filled_by(200, seed => refusal(random_drawing(u64(seed), [
    :hidden_pins,
    :gates,
    :risky_gate,
  ])))
  expect outcomes.count(outcome => outcome is none) >= 40
  expect outcomes.any(outcome => outcome is some(:unknown_shared_pin(_, _)))
  expect outcomes.any(outcome => outcome is some(:scope_without_package(_, _)))
  expect outcomes.any(outcome => outcome is some(:global_gate_copied(_, _)))
  expect outcomes.any(outcome => outcome is some(:reference_reused(_, _)))
  expect outcomes.any(outcome => outcome is some(:unshared_pin(_, _, _, _)))
  expect outcomes.any(outcome => outcome is some(:different_values(_, _, _)))
  expect outcomes.any(outcome => outcome is some(:different_footprints(_, _, _)))
}

// The proofs end at the Netlist, so this covers the rest of the way, with any text in its names.
test "the JSON reads back as the list that it was written from" (list: Netlist) {
  Netlist { parts, groups, unconnected, renamed, warnings } = list
  expect json.decode_strict<Written>(list.to_json())
    == Written { parts, groups, unconnected, renamed, warnings }
}
