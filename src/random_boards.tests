// Compares what the program writes with the model, on crowded random drawings.

import json { Json }
import random { Rng }
import ./drawing { Drawing, Label, Line, Part, Scope, Sheet, Subsheet, Symbol }
import ./findings { Problem, Warning, WarningKind }
import ./geometry { Point }
import ./model { Model }
import ./names { Name }
import ./netlist { Netlist }

fn pick(edit rng: Rng, texts: [Text]) -> Text { texts[rng.below(texts.size)] }

// The grid is small, so that things often touch.
fn random_point(edit rng: Rng) -> Point { Point { x: i32(rng.below(5)), y: i32(rng.below(5)) } }

fn random_line(edit rng: Rng) -> Line {
  from = random_point(edit rng)
  (dx, dy) = model.directions[rng.below(model.directions.size)]
  length = i32(rng.between(-4, 4))
  (from, Point { x: from.x + dx * length, y: from.y + dy * length })
}

// A drawing uses just a few of these, so that its pins and ports often match.
const bundle_texts: List<Text> = [
  "D[1..1]", "E[0..0]", "D[0..1]", "D[1..0]", "D[1..2]", "E[1..0]", "D[0..2]", "D[2..0]",
  "D[11..9]", "D1[0..3]", "E[3..0]",
]

// Some bundles and some plain names, of which the last is a member.
fn random_texts(edit rng: Rng) -> List<Text> {
  var texts: List<Text> = ["LONG_NAME_1", "D0"]
  for _ in 0..4 { texts.push(pick(edit rng, bundle_texts)) }

  texts + [pick(edit rng, texts.flat_map(text => model.members(text)))]
}

// Half of the bundles go to a spot that's kept for their width, where they meet the others.
fn random_place(edit rng: Rng, text: Str) -> Point {
  width = model.members(text).size
  if width > 0 and rng.chance(0.5) {
    Point { x: 20, y: i32(width) }
  } else {
    random_point(edit rng)
  }
}

// A label or a pin is taken back if it would get the sheet refused.
fn random_sheet(edit rng: Rng, texts: [Text], inner_sheets: [Text]) -> Sheet {
  var sheet = Sheet {}
  for _ in 0..rng.below(14) { sheet.wires.push(random_line(edit rng)) }
  for _ in 0..rng.below(8) { sheet.buses.push(random_line(edit rng)) }
  for _ in 0..rng.below(4) { sheet.junctions.push(random_point(edit rng)) }

  for _ in 0..4 {
    sheet.parts[pick(edit rng, ["R1", "r1", "R1_a", "R_2", "R 2", "U1", "U100000"])] = Part {
      symbol: "Q",
      at: random_point(edit rng),
      rotation: 90 * rng.below(4),
      mirror: rng.chance(0.5),
    }
  }

  for _ in 0..rng.below(16) {
    text = pick(edit rng, texts + ["LONG_NAME_2", "d1"])
    at = random_place(edit rng, text)
    sheet.labels.push(Label { text, at, scope: Scope.all[rng.below(3)] })
    if not model.clashes("", sheet).is_empty() { _ = sheet.labels.pop() }
  }

  add_bundle_users(edit rng, edit sheet, texts)
  if inner_sheets.is_empty() { return sheet }

  // In byte order /a is ahead of /a-b, but /a/b is behind /a-b/b.
  var subsheet_names = ["a", "a-b", "b"]
  rng.shuffle(edit subsheet_names)
  for name in subsheet_names[..2] {
    sheet.subsheets[name] = Subsheet { sheet: pick(edit rng, inner_sheets) }
    for _ in 0..5 {
      text = pick(edit rng, texts)
      sheet.subsheets[name].pins[text] = random_place(edit rng, text)
      if not model.clashes("", sheet).is_empty() {
        _ = sheet.subsheets[name].pins.swap_remove(text)
      }
    }
  }

  sheet
}

// Adds parts away from the crowd, which only a label connects. In the crowd, a wire would often
// hide a strand that went to the wrong place.
fn add_bundle_users(edit rng: Rng, edit sheet: Sheet, texts: [Text]) {
  members = texts.flat_map(text => model.members(text))
  for row in 0..3 {
    y = i32(20 + 2 * row)
    sheet.parts["B{row}"] = Part { symbol: "Q", at: Point { x: 0, y } }
    for at in [Point { x: -1, y }, Point { x: 1, y: y + 1 }] {
      scope: Scope = if rng.chance(0.2) { :global } else { :local }
      sheet.labels.push(Label { text: pick(edit rng, members), at, scope })
    }
  }
}

fn random_drawing(seed: u64) -> Drawing {
  var rng = random.new(seed), source = Drawing { top: "top", sheets: Map() }
  pins: Map<Name, Point> = Map.of_pairs([("1", Point { x: -1, y: 0 }), ("2", Point { x: 1, y: 1 })])
  source.symbols["Q"] = Symbol { pins }
  texts = random_texts(edit rng)
  source.sheets["top"] = random_sheet(edit rng, texts, ["middle", "leaf"])
  source.sheets["middle"] = random_sheet(edit rng, texts, ["leaf"])
  source.sheets["leaf"] = random_sheet(edit rng, texts, [])
  source
}

// What the layout tool would read back.
data Written is Json {
  parts: List<netlist.Part>,
  groups: List<netlist.Group>,
  unconnected: List<netlist.UnconnectedPin>,
  renamed: List<netlist.Rename>,
  warnings: List<Warning>,
}

type Length = Int where 4 <= it <= 16

fn Written.of(source: Drawing, max_length: Length) -> Written {
  json.decode_strict<Written>(Netlist.of(drawing.parse(json.encode(source)), max_length).to_json())
}

fn Written.model_key(self, name: Str, pin: Str) -> Text {
  part = @parts.first_where(each => each.name == name) else panic("a pin's part is listed")
  "{part.path else "global"} {part.reference} {pin}"
}

fn expect_connections(written: Written, expected: Model) {
  grouped = written.groups.map(group => group.pins.map(pin => written.model_key(pin.part, pin.pin)))
  alone = written.unconnected.map(pin => written.model_key(pin.part, pin.pin))

  expect (grouped.flat_map(pins => pins) + alone).sorted() == expected.pins.sorted()
  for pins in grouped {
    expect pins.size >= 2 and pins.sorted() == expected.pins_connected_to(pins[0])
  }

  for pin in alone { expect expected.pins_connected_to(pin) == [pin] }

  for pins in grouped + [alone] { expect pins == expected.pins.filter(pin => pins.has(pin)) }
}

test "every pin is listed once, with just the pins that the model connects it to" (
  seed: u64,
  max_length: Length,
) {
  source = random_drawing(seed)
  expect_connections(Written.of(source, max_length), Model.of(source))
}

test "the written names are short and distinct, and each change is reported" (
  seed: u64,
  max_length: Length,
) {
  written = Written.of(random_drawing(seed), max_length)
  for given in [written.parts.map(part => part.name), written.groups.map(group => group.name)] {
    expect given.all(name => name.size <= max_length)
    expect Set.of(given.map(name => name.upper_ascii())).size == given.size
  }

  drawn_and_given = written.parts.map(part => ("{part.reference}", part.name))
    + written.groups.filter_map(group => ("{try group.labels.first()?.text}", group.name))
  expect written.renamed.map(rename => (rename.from, rename.to))
    == drawn_and_given.filter(((drawn, given)) => drawn != given)
}

// One of these becomes another by a cut, a replaced character, a path or a number.
const rival_names: List<Text> = [
  "R1", "r1", "R1_a", "R1_B", "R1_2", "R1 2", "R1_3", "R100", "r100", "R1000", "R10000", "R10_2",
  "N_R1", "N_R1_1",
]

// Each part has its two pins wired together, as a group that may have labels.
fn drawing_with_rival_names(seed: u64) -> Drawing {
  var source = random_drawing(seed), rng = random.new(~seed)
  for _, edit sheet in source.sheets {
    sheet = Sheet { subsheets: sheet.subsheets }
    for _, edit subsheet in sheet.subsheets { subsheet.pins.clear() }

    for row in 0..rng.below(6) {
      y = i32(3 * row)
      at = Point { x: -1, y }
      sheet.parts[pick(edit rng, rival_names)] = Part { symbol: "Q", at: Point { x: 0, y } }
      sheet.wires.push((at, Point { x: 1, y: y + 1 }))
      for _ in 0..rng.below(3) {
        scope: Scope = if rng.chance(0.1) { :global } else { :local }
        sheet.labels.push(Label { text: pick(edit rng, rival_names), at, scope })
      }
    }
  }

  source
}

test "parts and groups get the names that the model gives them" (seed: u64) {
  max_length = each(4..8)
  written = Written.of(drawing_with_rival_names(seed), max_length)
  parts = written.parts.map(part => model.Unnamed { text: part.reference, path: part.path })
  groups = written.groups.map(group => {
    if group.labels.first() is some(label) {
      model.Unnamed { text: label.text, path: label.path }
    } else {
      pin = group.pins[0]
      model.Unnamed { text: "N_{pin.part}_{pin.pin}", path: none, is_drawn: false }
    }
  })

  expect written.parts.map(part => part.name) == model.chosen_names(parts, max_length)
  expect written.groups.map(group => group.name) == model.chosen_names(groups, max_length)
}

fn model_labels(labels: [netlist.Label]) -> List<model.Label> {
  labels.map(label => ("{label.text}", label.path))
}

fn expect_labels(written: Written, expected: Model) {
  for pin in written.unconnected {
    expect model_labels(pin.labels) == expected.labels_on(written.model_key(pin.part, pin.pin))
  }

  for at, group in written.groups {
    (labels, pin) = (model_labels(group.labels), group.pins[0])
    expect labels == expected.labels_on(written.model_key(pin.part, pin.pin))
    if at > 0 and labels.first() is some(label) {
      expect model_labels(written.groups[at - 1].labels).first() is some(earlier)
        and model.precedes(earlier, label)
    }
  }
}

test "labels and groups are listed in the model's order" (seed: u64) {
  source = random_drawing(seed)
  expect_labels(Written.of(source, 16), Model.of(source))
}

// Each labeled group's name, with the pins that it names.
fn Written.labeled_groups(self) -> List<(Text, List<Text>)> {
  @groups.filter(group => not group.labels.is_empty()).map(group => {
    (group.name, group.pins.map(pin => @model_key(pin.part, pin.pin)).sorted())
  })
}

test "listing subsheets in another order renames no labeled group" (
  seed: u64,
  max_length: Length,
  is_reversed: [Bool; 2],
) {
  source = random_drawing(seed)
  var reordered = copy source
  for at, name in ["top", "middle"] {
    if is_reversed[at] {
      entries = source.sheets[name].subsheets.map((key, subsheet) => (key, subsheet))
      reordered.sheets[name].subsheets = Map.of_pairs(entries.reversed())
    }
  }

  expect Written.of(reordered, max_length).labeled_groups()
    == Written.of(source, max_length).labeled_groups()
}

// A warning that's given twice counts twice, but their order is left open.
fn sorted_lines(warnings: [Warning]) -> List<Text> {
  warnings.map(warning => json.encode(warning)).sorted()
}

// Such as "U1_a/8", for the model's "/a U1 8".
fn Written.name_and_number(self, key: Str) -> Text {
  (_, some(number)) = key.cut_last(' ') else panic("a key ends with the pin's number")
  part = @parts.first_where(each => @model_key(each.name, number) == key)
    else panic("a pin's part is listed")
  "{part.name}/{number}"
}

fn Written.about_pins(self, kind: WarningKind, keys: [Text]) -> List<Warning> {
  keys.map(key => @name_and_number(key)).sorted().map(name => Warning { kind, sheet: none, name })
}

// From `joined_by_pin` on, their order counts too.
fn expect_warnings(written: Written, source: Drawing) {
  expected = Model.of(source)
  var shorted = List<Text>()
  for at, pieces in model.parts(source) {
    if pieces.any(each => expected.is_shorted(source, each)) {
      shorted.push(written.parts[at].name)
    }
  }

  last = written.about_pins(:joined_by_pin, model.joining_pins(source))
    + written.about_pins(:connected_no_connect, expected.connected_marked_pins())
    + expected.apart_from_globals(source)
    + shorted.sorted().map(name => Warning { kind: :shorted_part, sheet: none, name })
    + model.joined_taps(source)
  expect sorted_lines(written.warnings) == sorted_lines(model.warnings(source) + last)
  expect written.warnings.last_items(last.size) == last
}

test "the warnings are those that the model finds, on every sheet" (seed: u64) {
  source = random_drawing(seed)
  expect_warnings(Written.of(source, 16), source)
}

// Has a label on about half of its wires' ends.
fn drawing_with_labeled_ends(seed: u64) -> Drawing {
  var source = random_drawing(seed), rng = random.new(~seed)
  for _, edit sheet in source.sheets {
    for end in sheet.wires.flat_map(wire => [wire.0, wire.1]) {
      if rng.chance(0.5) {
        text = pick(edit rng, ["D0", "D1", "D2", "D9", "D11", "E0"])
        sheet.labels.push(Label { text, at: end, scope: Scope.all[rng.below(3)] })
      }
    }
  }

  source
}

test "the warnings are those that the model finds, with labels on the wires' ends" (seed: u64) {
  source = drawing_with_labeled_ends(seed)
  expect_warnings(Written.of(source, 16), source)
}

// The crowd seldom shorts a bundle, so this adds spots that each tie two or three names together.
// They're members or whole bundles, as labels of any scope or as subsheets' pins.
fn drawing_with_ties(seed: u64) -> Drawing {
  var source = random_drawing(seed), rng = random.new(~seed)
  for _, edit sheet in source.sheets {
    for row in 0..rng.below(10) {
      at = Point { x: 30, y: i32(row) }
      texts: List<Text> = if rng.chance(0.5) {
        ["D0", "D1", "D2", "D10", "D11", "E0", "E1"]
      } else {
        ["D[0..1]", "D[1..0]", "D[1..2]", "E[1..0]"]
      }

      for _ in 0..rng.between(2, 3) {
        var tied = copy sheet
        (text, use) = (pick(edit rng, texts), rng.below(4))
        if use < tied.subsheets.size {
          tied.subsheets.value_at(use).pins[text] = at
        } else {
          tied.labels.push(Label { text, at, scope: Scope.all[rng.below(3)] })
        }

        if model.clashes("", tied).is_empty() { sheet = tied }
      }
    }
  }

  source
}

fn of_kind(warnings: [Warning], kind: WarningKind) -> List<Warning> {
  warnings.filter(warning => warning.kind == kind)
}

test "the joined members are those that the model finds, in its order" (seed: u64) {
  source = drawing_with_ties(seed)
  expect of_kind(Written.of(source, 16).warnings, :joined_members)
    == of_kind(model.warnings(source), :joined_members)
}

// The crowd's wires seldom meet on a bus, so this has more buses. None of them is named.
fn drawing_with_many_buses(seed: u64) -> Drawing {
  var source = drawing_with_labeled_ends(seed), rng = random.new(seed +% 1)
  for _, edit sheet in source.sheets {
    sheet.labels.retain(label => model.members(label.text).is_empty())
    for _, edit subsheet in sheet.subsheets {
      subsheet.pins.retain((text, _) => model.members(text).is_empty())
    }

    for _ in 0..20 { sheet.buses.push(random_line(edit rng)) }
  }

  source
}

test "the warnings are those that the model finds, with buses under the wires' ends" (seed: u64) {
  source = drawing_with_many_buses(seed)
  expect_warnings(Written.of(source, 16), source)
}

// Has dots on and around the crowd, some of them twice. They would join buses that don't line up,
// so all its bundles are made the same.
fn drawing_with_dots(seed: u64) -> Drawing {
  var source = random_drawing(seed), rng = random.new(~seed)
  for _, edit sheet in source.sheets {
    for edit label in sheet.labels { label.text = as_one_bundle(label.text) }
    for _, edit subsheet in sheet.subsheets {
      subsheet.pins = Map.of_pairs(subsheet.pins.map((text, at) => (as_one_bundle(text), at)))
    }

    for _ in 0..80 {
      sheet.junctions.push(Point { x: i32(rng.between(-2, 6)), y: i32(rng.between(-2, 6)) })
    }
  }

  source
}

fn as_one_bundle(text: Name) -> Name {
  if model.members(text).is_empty() { text } else { "D[0..1]" }
}

test "the stray dots are those that the model finds, in its order" (seed: u64) {
  source = drawing_with_dots(seed)
  expect of_kind(Written.of(source, 16).warnings, :stray_dot)
    == of_kind(model.warnings(source), :stray_dot)
}

fn expect_as_modeled(source: Drawing) {
  (written, expected) = (Written.of(source, 16), Model.of(source))
  expect_connections(written, expected)
  expect_labels(written, expected)
  for pin in written.unconnected {
    is_marked = expected.marked_pins.has(written.model_key(pin.part, pin.pin))
    expect pin.no_connect == if is_marked { true } else { none }
  }

  expect_warnings(written, source)
}

// Some parts have hidden pins, whose texts are often those of labels or of bundles' members.
fn drawing_with_hidden_pins(seed: u64) -> Drawing {
  var source = random_drawing(seed), rng = random.new(~seed)
  source.symbols["H"] = source.symbols["Q"]
  for number in ["7", "14"] {
    source.symbols["H"].hidden[number] = pick(edit rng, ["VCC", "LONG_NAME_1", "D0", "D1", "E0"])
  }

  for _, edit sheet in source.sheets {
    for _, edit part in sheet.parts {
      if rng.chance(0.2) { part.symbol = "H" }
    }
  }

  source
}

test "hidden pins get the model's connections, labels and warnings" (seed: u64) {
  expect_as_modeled(drawing_with_hidden_pins(seed))
}

// Each has a pin of its own, and shows or hides pins that all of them share.
fn add_gate_symbols(edit rng: Rng, edit source: Drawing) {
  for at in 0..6 {
    var symbol = Symbol { pins: Map() }
    symbol.pins["{at}"] = Point { x: -1, y: 0 }
    for row, number in ["8", "14"] {
      if rng.chance(0.6) {
        symbol.pins[number] = Point { x: 1, y: i32(row) }
        symbol.shared.push(number)
      } else if rng.chance(0.5) {
        symbol.hidden[number] = pick(edit rng, ["VCC", "D0", "D1"])
      }
    }

    source.symbols["G{at}"] = symbol
  }
}

// The gates are in the crowd, or apart from it where they touch only each other. No package has a
// symbol twice. U1 is also a plain part's reference, and a gate's key.
fn drawing_with_gates(seed: u64) -> Drawing {
  var source = drawing_with_hidden_pins(seed), rng = random.new(seed +% 1)
  add_gate_symbols(edit rng, edit source)
  var used = Set<(Text, Text, Text)>()
  for name, _ in copy source.sheets {
    is_global = model.copies(source).count(each => each.1 == name) <= 1 and rng.chance(0.7)
    edit sheet = source.sheets[name]
    for key in ["U1", "U1A", "U1B", "R1", "U2A", "U2B", "B0"] {
      (package, symbol) = (pick(edit rng, ["U1", "U1", "u1", "U2"]), "G{rng.below(6)}")
      scope: drawing.GateScope? = if is_global and package != "U2" { :global } else { none }
      if not used.add((if scope is none { name } else { "" }, package, symbol)) { continue }

      sheet.parts[key] = Part {
        symbol,
        at: if rng.chance(0.5) {
          random_point(edit rng)
        } else {
          Point { x: 40, y: i32(rng.below(4)) }
        },
        package,
        scope,
        value: if rng.chance(0.3) { "value of {package}" } else { none },
        footprint: if rng.chance(0.3) { "footprint of {package}" } else { none },
      }
    }

    if sheet.parts.any((_, part) => part.package == "U1") {
      sheet.parts.retain((key, part) => key != "U1" or part.package is not none)
    }
  }

  source
}

test "packages get the model's connections, labels and warnings" (seed: u64) {
  expect_as_modeled(drawing_with_gates(seed))
}

// Its symbols have one to three tips, which are often on one spot.
fn drawing_with_stacked_pins(seed: u64) -> Drawing {
  var source = drawing_with_gates(seed), rng = random.new(seed +% 4)
  for _, edit symbol in source.symbols {
    for _, edit tip in symbol.pins { tip = Point { x: 0, y: i32(rng.below(2)) } }
  }

  source
}

test "stacked pins get the model's connections, labels and warnings" (seed: u64) {
  expect_as_modeled(drawing_with_stacked_pins(seed))
}

test "the parts and their gates are the model's, in its order" (seed: u64) {
  source = drawing_with_gates(seed)
  (written, expected) = (Written.of(source, 16).parts, model.parts(source))
  expect written.size == expected.size
  for at, part in written {
    (drawn, first) = (expected[at], expected[at][0])
    expect "{part.path else "global"} {part.reference}" == first.owner()
    expect part.value == drawn.filter_map(each => each.part.value).first()
    expect part.footprint == drawn.filter_map(each => each.part.footprint).first()
    if first.part.package is none {
      expect part.symbol == first.part.symbol and part.gates is none
    } else {
      gates = drawn.map(each => netlist.Gate {
        name: each.key,
        path: each.path,
        symbol: each.part.symbol,
      })

      expect part.symbol is none and part.gates == gates
    }
  }

  unnamed = written.map(part => model.Unnamed { text: part.reference, path: part.path })
  expect written.map(part => part.name) == model.chosen_names(unnamed, 16)
}

// Has marks on and around the crowd, on the gates apart from it, and on the bundles' own spots.
// Some are given twice.
fn drawing_with_marks(seed: u64) -> Drawing {
  var source = drawing_with_gates(seed), rng = random.new(seed +% 3)
  for _, edit sheet in source.sheets {
    for _ in 0..rng.below(40) {
      x = if rng.chance(0.6) { rng.between(-1, 5) } else { [20, 39, 40, 41][rng.below(4)] }
      sheet.no_connects.push(Point { x: i32(x), y: i32(rng.between(-1, 5)) })
    }
  }

  source
}

test "drawings with marks get the model's connections, open pins, labels and warnings" (seed: u64) {
  expect_as_modeled(drawing_with_marks(seed))
}

test "marks change nothing in the list but its open pins and their own warnings" (seed: u64) {
  var written = Written.of(drawing_with_marks(seed), 16)
  for edit pin in written.unconnected { pin.no_connect = none }
  written.warnings.retain(warning => warning.kind is not :loose_no_connect | :connected_no_connect)

  expect written == Written.of(drawing_with_gates(seed), 16)
}

test "the random drawings mark shared pins, both open ones and connected ones" {
  var open = 0, connected = 0
  for seed in 0..40 {
    source = drawing_with_marks(u64(seed))
    expected = Model.of(source)
    for pin in expected.marked_pins.keys().filter(pin => pin.ends_with(" 8")) {
      if expected.pins_connected_to(pin).size == 1 { open += 1 } else { connected += 1 }
    }
  }

  expect open >= 5 and connected >= 5
}

test "loose marks come last among their sheet's own warnings, in the model's order" (seed: u64) {
  source = drawing_with_marks(seed)
  (written, expected) = (Written.of(source, 16).warnings, model.warnings(source))
  for name, _ in source.sheets {
    loose = of_kind(expected, :loose_no_connect).filter(warning => warning.sheet == name)
    own = written.filter(
      warning => warning.sheet == name and warning.kind is not :apart_from_global | :joined_taps
    )
    expect own.last_items(loose.size) == loose
  }
}

test "the random drawings get every kind of warning, away from the top sheet" {
  var kinds = Set<WarningKind>()
  for seed in 0..40 {
    for warning in Written.of(random_drawing(u64(seed)), 16).warnings {
      if warning.sheet != "top" { kinds.add(warning.kind) }
    }
  }

  // The other kinds need marks and gates.
  expect Set.of(WarningKind.all).difference(kinds).keys()
    == [:loose_no_connect, :joined_by_pin, :connected_no_connect]
  expect of_kind(Written.of(drawing_with_marks(0), 16).warnings, :loose_no_connect)
    .any(each => each.sheet != "top")
  expect Written.of(drawing_with_gates(0), 16).warnings.any(each => each.kind == :joined_by_pin)
  expect Written.of(drawing_with_marks(0), 16).warnings
    .any(each => each.kind == :connected_no_connect)
}

// Whether fewer pins are connected once the bundles of this width lose their labels.
fn joins_pins_by_bundle(source: Drawing, width: Int) -> Bool {
  var without = copy source
  for _, edit sheet in without.sheets {
    sheet.labels.retain(label => model.members(label.text).size != width)
  }

  Written.of(without, 16).groups.sum(group => group.pins.size)
    < Written.of(source, 16).groups.sum(group => group.pins.size)
}

test "the random drawings connect pins through bundles of each width" {
  width = each(1..5)
  seeds = List.filled_by(40, seed => u64(seed))
  expect seeds.any(seed => joins_pins_by_bundle(random_drawing(seed), width))
}

// Makes an edit that may get the drawing refused, or may be harmless.
fn make_risky_edit(edit rng: Rng, edit source: Drawing) {
  sheet_names: List<Text> = ["top", "middle", "leaf", "spare", "missing"]
  if rng.chance(0.1) { source.top = pick(edit rng, sheet_names) }

  edit sheet = source.sheets[pick(edit rng, sheet_names[..4])]
  text = pick(edit rng, if rng.chance(0.1) { model.malformed } else { bundle_texts })
  at = if rng.chance(0.5) {
    random_point(edit rng)
  } else {
    Point { x: 20, y: 2 + i32(rng.below(2)) }
  }

  match rng.below(8) {
    0 => sheet.subsheets["extra"] = Subsheet { sheet: pick(edit rng, sheet_names) }
    1 => sheet.parts["X1"] = part_near_the_edge(edit rng)
    2 => sheet.buses.push(random_line(edit rng))
    3 => if sheet.subsheets.size > 0 { sheet.subsheets.value_at(0).pins[text] = at }
    4 => sheet.labels.push(Label { text, at, scope: Scope.all[rng.below(3)] })
    5 => for each in ["D[0..1]", pick(edit rng, ["D[1..0]", "D[1..2]", "E[1..0]"])] {
      uses = sheet.subsheets.size
      if uses > 0 { sheet.subsheets.value_at(rng.below(uses)).pins[each] = at }
    }
    else => for each in ["D[0..1]", pick(edit rng, ["D[1..0]", "D[1..2]", "E[1..0]"])] {
      sheet.labels.push(Label { text: each, at, scope: Scope.all[rng.below(3)] })
    }
  }
}

// No part uses it, as a mistake counts all the same.
fn add_risky_symbol(edit rng: Rng, edit source: Drawing) {
  var symbol = source.symbols["Q"]
  texts: List<Text> = ["VCC", "D[3]", "D[0..1]", pick(edit rng, model.malformed)]
  symbol.hidden[pick(edit rng, ["1", "3", "4"])] = pick(edit rng, texts)
  source.symbols["spare"] = symbol
}

fn part_near_the_edge(edit rng: Rng) -> Part {
  places = [i32.min_value(), i32.min_value() + 1, 0, i32.max_value() - 1, i32.max_value()]
  Part {
    symbol: if rng.chance(0.2) { "missing" } else { "Q" },
    at: Point { x: places[rng.below(5)], y: places[rng.below(5)] },
    rotation: 90 * rng.below(4),
    mirror: rng.chance(0.5),
  }
}

// Has a sheet that nothing uses, as a mistake counts there too.
fn risky_drawing(seed: u64) -> Drawing {
  var source = random_drawing(seed), rng = random.new(~seed)
  source.sheets["spare"] = random_sheet(edit rng, random_texts(edit rng), ["leaf"])
  for _ in 0..=rng.below(3) { make_risky_edit(edit rng, edit source) }

  if rng.chance(0.2) { add_risky_symbol(edit rng, edit source) }

  source
}

fn refusal(source: Drawing) -> Problem? {
  _ = Written.of(source, 16) catch Problem(problem) { return problem }
  none
}

test "a drawing is refused just if the model finds a reason, and for one of those" (seed: u64) {
  source = risky_drawing(seed)
  reasons = model.problems(source)
  if refusal(source) is some(problem) { expect reasons.has(problem) } else { expect reasons == [] }
}

test "the risky drawings are refused for every reason but size, and some are accepted" {
  outcomes = List.filled_by(200, seed => refusal(risky_drawing(u64(seed))))
  expect outcomes.count(outcome => outcome is none) >= 40
  expect outcomes.any(outcome => outcome is some(:unknown_top(_)))
  expect outcomes.any(outcome => outcome is some(:unknown_sheet(_, _, _)))
  expect outcomes.any(outcome => outcome is some(:contains_itself(_)))
  expect outcomes.any(outcome => outcome is some(:unknown_symbol(_, _, _)))
  expect outcomes.any(outcome => outcome is some(:pin_out_of_range(_, _)))
  expect outcomes.any(outcome => outcome is some(:malformed_bundle(_, _)))
  expect outcomes.any(outcome => outcome is some(:unequal_widths(_, _, _)))
  expect outcomes.any(outcome => outcome is some(:crossed_members(_, _)))
  expect outcomes.any(outcome => outcome is some(:hidden_pin_has_tip(_, _)))
  expect outcomes.any(outcome => outcome is some(:hidden_bundle(_, _, _)))
}

// Changes one thing about a gate or its symbol, which may get the drawing refused.
fn drawing_with_risky_gate(seed: u64) -> Drawing {
  var source = drawing_with_gates(seed), rng = random.new(seed +% 2)
  edit symbol = source.symbols["G{rng.below(6)}"]
  change = rng.below(8)
  if change == 0 { _ = symbol.shared.pop() }
  if change == 1 { symbol.shared.push(pick(edit rng, ["1", "8", "14"])) }

  source.sheets["spare"] = source.sheets["leaf"]
  edit sheet = source.sheets[pick(edit rng, ["top", "middle", "leaf", "spare"])]
  edit part = sheet.parts.value_at(rng.below(sheet.parts.size))
  match change {
    2 => part.package = pick(edit rng, ["U1", "U2", "B1"])
    3 | 4 => part.scope = drawing.GateScope.all[rng.below(2)]
    5 => part.value = "another"
    6 => part.footprint = "another"
    7 => part.symbol = "G{rng.below(6)}"
    else => {}
  }

  source
}

test "gates are refused just if the model finds a reason, and for one of those" (seed: u64) {
  source = drawing_with_risky_gate(seed)
  reasons = model.problems(source)
  if refusal(source) is some(problem) { expect reasons.has(problem) } else { expect reasons == [] }
}

test "the risky gates are refused for every reason, and some are accepted" {
  outcomes = List.filled_by(200, seed => refusal(drawing_with_risky_gate(u64(seed))))
  expect outcomes.count(outcome => outcome is none) >= 40
  expect outcomes.any(outcome => outcome is some(:unknown_shared_pin(_, _)))
  expect outcomes.any(outcome => outcome is some(:scope_without_package(_, _)))
  expect outcomes.any(outcome => outcome is some(:global_gate_copied(_, _)))
  expect outcomes.any(outcome => outcome is some(:reference_reused(_, _)))
  expect outcomes.any(outcome => outcome is some(:unshared_pin(_, _, _, _)))
  expect outcomes.any(outcome => outcome is some(:different_values(_, _, _)))
  expect outcomes.any(outcome => outcome is some(:different_footprints(_, _, _)))
}

// The proofs end at the Netlist, so this covers the rest of the way, with any text in its names.
test "the JSON reads back as the list that it was written from" (list: Netlist) {
  Netlist { parts, groups, unconnected, renamed, warnings } = list
  expect json.decode_strict<Written>(list.to_json())
    == Written { parts, groups, unconnected, renamed, warnings }
}
