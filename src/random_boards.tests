// Compares what the program writes with the model, on crowded random drawings.

import json { Json }
import random { Rng }
import ./drawing { Drawing, Label, Line, Part, Scope, Sheet, Subsheet, Symbol }
import ./findings { Warning, WarningKind }
import ./geometry { Point }
import ./model { Model }
import ./names { Name }
import ./netlist { Netlist }

fn pick(edit rng: Rng, texts: [Str]) -> Text { texts[rng.below(texts.size)] }

// The grid is small, so that things often touch.
fn random_point(edit rng: Rng) -> Point { Point { x: i32(rng.below(5)), y: i32(rng.below(5)) } }

fn random_line(edit rng: Rng) -> Line {
  from = random_point(edit rng)
  (dx, dy) = model.directions[rng.below(model.directions.size)]
  length = i32(rng.between(-4, 4))
  (from, Point { x: from.x + dx * length, y: from.y + dy * length })
}

fn random_sheet(edit rng: Rng, inner_sheets: [Str]) -> Sheet {
  var sheet = Sheet {}
  for _ in 0..rng.below(14) { sheet.wires.push(random_line(edit rng)) }
  for _ in 0..rng.below(8) { sheet.buses.push(random_line(edit rng)) }
  for _ in 0..rng.below(4) { sheet.junctions.push(random_point(edit rng)) }

  for _ in 0..4 {
    sheet.parts[pick(edit rng, ["R1", "r1", "R1_a", "R_2", "R 2", "U1", "U100000"])] = Part {
      symbol: "Q",
      at: random_point(edit rng),
      rotation: 90 * rng.below(4),
      mirror: rng.chance(0.5),
    }
  }

  for _ in 0..rng.below(9) {
    text =
      pick(edit rng, ["LONG_NAME_1", "LONG_NAME_2", "D0", "D1", "d1", "E0", "D[0..1]", "E[1..0]"])
    sheet.labels.push(Label { text, at: random_point(edit rng), scope: Scope.all[rng.below(3)] })
  }

  if inner_sheets.is_empty() { return sheet }

  // In byte order /a is ahead of /a-b, but /a/b is behind /a-b/b.
  var subsheet_names = ["a", "a-b", "b"]
  rng.shuffle(edit subsheet_names)
  for name in subsheet_names[..2] {
    var subsheet = Subsheet { sheet: pick(edit rng, inner_sheets) }
    for _ in 0..3 {
      text = pick(edit rng, ["LONG_NAME_1", "D0", "D[0..1]", "D[1..0]", "E[1..0]"])
      subsheet.pins[text] = random_point(edit rng)
    }

    sheet.subsheets[name] = subsheet
  }

  sheet
}

fn random_drawing(seed: u64) -> Drawing {
  var rng = random.new(seed), source = Drawing { top: "top", sheets: Map() }
  pins: Map<Name, Point> = Map.of_pairs([("1", Point { x: -1, y: 0 }), ("2", Point { x: 1, y: 1 })])
  source.symbols["Q"] = Symbol { pins }
  source.sheets["top"] = random_sheet(edit rng, ["middle", "leaf"])
  source.sheets["middle"] = random_sheet(edit rng, ["leaf"])
  source.sheets["leaf"] = random_sheet(edit rng, [])
  source
}

// What the layout tool would read back.
data Written is Json {
  parts: List<netlist.Part>,
  groups: List<netlist.Group>,
  unconnected: List<netlist.UnconnectedPin>,
  renamed: List<netlist.Rename>,
  warnings: List<Warning>,
}

type Length = Int where 4 <= it <= 16

fn convert(source: Drawing, max_length: Length) -> Written {
  json.decode_strict<Written>(Netlist.of(drawing.parse(json.encode(source)), max_length).to_json())
}

fn Written.model_key(self, name: Str, pin: Str) -> Text {
  part = @parts.first_where(each => each.name == name) else panic("a pin's part is listed")
  "{part.path} {part.reference} {pin}"
}

test "every pin is listed once, with just the pins that the model connects it to" (
  seed: u64,
  max_length: Length,
) {
  source = random_drawing(seed)
  (written, expected) = (convert(source, max_length), Model.of(source))
  grouped = written.groups.map(group => group.pins.map(pin => written.model_key(pin.part, pin.pin)))
  alone = written.unconnected.map(pin => written.model_key(pin.part, pin.pin))

  expect (grouped.flat_map(pins => pins) + alone).sorted() == expected.pins.sorted()
  for pins in grouped {
    expect pins.size >= 2 and pins.sorted() == expected.pins_connected_to(pins[0])
  }

  for pin in alone { expect expected.pins_connected_to(pin) == [pin] }
}

test "the written names are short and distinct, and each change is reported" (
  seed: u64,
  max_length: Length,
) {
  written = convert(random_drawing(seed), max_length)
  for given in [written.parts.map(part => part.name), written.groups.map(group => group.name)] {
    expect given.all(name => name.size <= max_length)
    expect Set.of(given.map(name => name.upper_ascii())).size == given.size
  }

  drawn_and_given = written.parts.map(part => (part.reference, part.name))
    + written.groups.filter_map(group => ("{try group.labels.first()?.text}", group.name))
  expect written.renamed.map(rename => (rename.from, rename.to))
    == drawn_and_given.filter(((drawn, given)) => drawn != given)
}

fn model_labels(labels: [netlist.Label]) -> List<model.Label> {
  labels.map(label => ("{label.text}", label.path))
}

test "labels and groups are listed in the model's order" (seed: u64) {
  source = random_drawing(seed)
  (written, expected) = (convert(source, 16), Model.of(source))
  for pin in written.unconnected {
    expect model_labels(pin.labels) == expected.labels_on(written.model_key(pin.part, pin.pin))
  }

  for at, group in written.groups {
    (labels, pin) = (model_labels(group.labels), group.pins[0])
    expect labels == expected.labels_on(written.model_key(pin.part, pin.pin))
    if at > 0 and labels.first() is some(label) {
      expect model_labels(written.groups[at - 1].labels).first() is some(earlier)
        and model.precedes(earlier, label)
    }
  }
}

// Each labeled group's name, with the pins that it names.
fn Written.labeled_groups(self) -> List<(Text, List<Text>)> {
  @groups.filter(group => not group.labels.is_empty()).map(group => {
    (group.name, group.pins.map(pin => @model_key(pin.part, pin.pin)).sorted())
  })
}

test "listing subsheets in another order renames no labeled group" (
  seed: u64,
  max_length: Length,
  is_reversed: [Bool; 2],
) {
  source = random_drawing(seed)
  var reordered = copy source
  for at, name in ["top", "middle"] {
    if is_reversed[at] {
      entries = source.sheets[name].subsheets.map((key, subsheet) => (key, subsheet))
      reordered.sheets[name].subsheets = Map.of_pairs(entries.reversed())
    }
  }

  expect convert(reordered, max_length).labeled_groups()
    == convert(source, max_length).labeled_groups()
}

// A warning that's given twice counts twice, but their order is left open.
fn sorted_lines(warnings: [Warning]) -> List<Text> {
  warnings.map(warning => json.encode(warning)).sorted()
}

test "the warnings are those that the model finds, on every sheet" (seed: u64) {
  source = random_drawing(seed)
  expect sorted_lines(convert(source, 16).warnings) == sorted_lines(model.warnings(source))
}

// Has a label on about half of its wires' ends.
fn drawing_with_labeled_ends(seed: u64) -> Drawing {
  var source = random_drawing(seed), rng = random.new(~seed)
  for _, edit sheet in source.sheets {
    for end in sheet.wires.flat_map(wire => [wire.0, wire.1]) {
      if rng.chance(0.5) {
        text = pick(edit rng, ["D0", "D1", "D9", "E0"])
        sheet.labels.push(Label { text, at: end, scope: Scope.all[rng.below(3)] })
      }
    }
  }

  source
}

test "the warnings are those that the model finds, with labels on the wires' ends" (seed: u64) {
  source = drawing_with_labeled_ends(seed)
  expect sorted_lines(convert(source, 16).warnings) == sorted_lines(model.warnings(source))
}

test "the random drawings get every kind of warning, away from the top sheet" {
  var kinds = Set<WarningKind>()
  for seed in 0..40 {
    for warning in convert(random_drawing(u64(seed)), 16).warnings {
      if warning.sheet != "top" { kinds.add(warning.kind) }
    }
  }

  expect kinds == Set.of(WarningKind.all)
}
