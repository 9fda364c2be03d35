// Makes random drawings for the tests that compare the program with the model.

import random { Rng }
import ./drawing { Drawing, Label, Line, Part, Scope, Sheet, Subsheet, Symbol }
import ./geometry { Point }
import ./model
import ./names { Name }

// Something that a plain random drawing seldom or never has. Each has its function below.
pub type Extra =
  | rival_names
  | labeled_ends
  | many_buses
  | ties
  | dots
  | hidden_pins
  | gates
  | stacked_pins
  | marks
  | risky_edits
  | risky_gate  // only after `gates`

// Three crowded sheets, which the extras then change in turn. They all draw on one run of random
// numbers, so leaving out the last extra gives the very drawing that it started from.
pub fn random_drawing(seed: u64, extras: [Extra] = []) -> Drawing {
  var rng = random.new(seed), source = crowded_drawing(edit rng)
  for extra in extras {
    match extra {
      :rival_names => use_rival_names(edit rng, edit source)
      :labeled_ends => add_labeled_ends(edit rng, edit source)
      :many_buses => add_many_buses(edit rng, edit source)
      :ties => add_ties(edit rng, edit source)
      :dots => add_dots(edit rng, edit source)
      :hidden_pins => add_hidden_pins(edit rng, edit source)
      :gates => add_gates(edit rng, edit source)
      :stacked_pins => stack_pins(edit rng, edit source)
      :marks => add_marks(edit rng, edit source)
      :risky_edits => make_risky_edits(edit rng, edit source)
      :risky_gate => make_risky_gate(edit rng, edit source)
    }
  }

  source
}

fn crowded_drawing(edit rng: Rng) -> Drawing {
  var source = Drawing { top: "top", sheets: Map() }
  pins: Map<Name, Point> = Map.of_pairs([("1", Point { x: -1, y: 0 }), ("2", Point { x: 1, y: 1 })])
  source.symbols["Q"] = Symbol { pins }
  texts = random_texts(edit rng)
  source.sheets["top"] = random_sheet(edit rng, texts, ["middle", "leaf"])
  source.sheets["middle"] = random_sheet(edit rng, texts, ["leaf"])
  source.sheets["leaf"] = random_sheet(edit rng, texts, [])
  source
}

fn pick(edit rng: Rng, texts: [Text]) -> Text { texts[rng.below(texts.size)] }

// The grid is small, so that things often touch.
fn random_point(edit rng: Rng) -> Point { Point { x: i32(rng.below(5)), y: i32(rng.below(5)) } }

fn random_line(edit rng: Rng) -> Line {
  from = random_point(edit rng)
  (dx, dy) = model.directions[rng.below(model.directions.size)]
  length = i32(rng.between(-4, 4))
  (from, Point { x: from.x + dx * length, y: from.y + dy * length })
}

// A drawing uses just a few of these, so that its pins and ports often match.
const bundle_texts: List<Text> = [
  "D[1..1]", "E[0..0]", "D[0..1]", "D[1..0]", "D[1..2]", "E[1..0]", "D[0..2]", "D[2..0]",
  "D[11..9]", "D1[0..3]", "E[3..0]",
]

// Some bundles and some plain names, of which the last is a member.
fn random_texts(edit rng: Rng) -> List<Text> {
  var texts: List<Text> = ["LONG_NAME_1", "D0"]
  for _ in 0..4 { texts.push(pick(edit rng, bundle_texts)) }

  texts + [pick(edit rng, texts.flat_map(text => model.members(text)))]
}

// Half of the bundles go to a spot that's kept for their width, where they meet the others.
fn random_place(edit rng: Rng, text: Str) -> Point {
  width = model.members(text).size
  if width > 0 and rng.chance(0.5) {
    Point { x: 20, y: i32(width) }
  } else {
    random_point(edit rng)
  }
}

// A label or a pin is taken back if it would get the sheet refused.
fn random_sheet(edit rng: Rng, texts: [Text], inner_sheets: [Text]) -> Sheet {
  var sheet = Sheet {}
  for _ in 0..rng.below(14) { sheet.wires.push(random_line(edit rng)) }
  for _ in 0..rng.below(8) { sheet.buses.push(random_line(edit rng)) }
  for _ in 0..rng.below(4) { sheet.junctions.push(random_point(edit rng)) }

  for _ in 0..4 {
    sheet.parts[pick(edit rng, ["R1", "r1", "R1_a", "R_2", "R 2", "U1", "U100000"])] = Part {
      symbol: "Q",
      at: random_point(edit rng),
      rotation: 90 * rng.below(4),
      mirror: rng.chance(0.5),
    }
  }

  for _ in 0..rng.below(16) {
    text = pick(edit rng, texts + ["LONG_NAME_2", "d1"])
    at = random_place(edit rng, text)
    sheet.labels.push(Label { text, at, scope: Scope.all[rng.below(3)] })
    if not model.clashes("", sheet).is_empty() { _ = sheet.labels.pop() }
  }

  add_bundle_users(edit rng, edit sheet, texts)
  if inner_sheets.is_empty() { return sheet }

  // In byte order /a is ahead of /a-b, but /a/b is behind /a-b/b.
  var subsheet_names = ["a", "a-b", "b"]
  rng.shuffle(edit subsheet_names)
  for name in subsheet_names[..2] {
    sheet.subsheets[name] = Subsheet { sheet: pick(edit rng, inner_sheets) }
    for _ in 0..5 {
      text = pick(edit rng, texts)
      sheet.subsheets[name].pins[text] = random_place(edit rng, text)
      if not model.clashes("", sheet).is_empty() {
        _ = sheet.subsheets[name].pins.swap_remove(text)
      }
    }
  }

  sheet
}

// Adds parts away from the crowd, which only a label connects. In the crowd, a wire would often
// hide a strand that went to the wrong place.
fn add_bundle_users(edit rng: Rng, edit sheet: Sheet, texts: [Text]) {
  members = texts.flat_map(text => model.members(text))
  for row in 0..3 {
    y = i32(20 + 2 * row)
    sheet.parts["B{row}"] = Part { symbol: "Q", at: Point { x: 0, y } }
    for at in [Point { x: -1, y }, Point { x: 1, y: y + 1 }] {
      scope: Scope = if rng.chance(0.2) { :global } else { :local }
      sheet.labels.push(Label { text: pick(edit rng, members), at, scope })
    }
  }
}

// One of these becomes another by a cut, a replaced character, a path or a number.
const rival_names: List<Text> = [
  "R1", "r1", "R1_a", "R1_B", "R1_2", "R1 2", "R1_3", "R100", "r100", "R1000", "R10000", "R10_2",
  "N_R1", "N_R1_1",
]

// Clears each sheet, and gives it parts whose two pins are wired together, as a group that may have
// labels.
fn use_rival_names(edit rng: Rng, edit source: Drawing) {
  for _, edit sheet in source.sheets {
    sheet = Sheet { subsheets: sheet.subsheets }
    for _, edit subsheet in sheet.subsheets { subsheet.pins.clear() }

    for row in 0..rng.below(6) {
      y = i32(3 * row)
      at = Point { x: -1, y }
      sheet.parts[pick(edit rng, rival_names)] = Part { symbol: "Q", at: Point { x: 0, y } }
      sheet.wires.push((at, Point { x: 1, y: y + 1 }))
      for _ in 0..rng.below(3) {
        scope: Scope = if rng.chance(0.1) { :global } else { :local }
        sheet.labels.push(Label { text: pick(edit rng, rival_names), at, scope })
      }
    }
  }
}

// Puts a label on about half of the wires' ends.
fn add_labeled_ends(edit rng: Rng, edit source: Drawing) {
  for _, edit sheet in source.sheets {
    for end in sheet.wires.flat_map(wire => [wire.0, wire.1]) {
      if rng.chance(0.5) {
        text = pick(edit rng, ["D0", "D1", "D2", "D9", "D11", "E0"])
        sheet.labels.push(Label { text, at: end, scope: Scope.all[rng.below(3)] })
      }
    }
  }
}

// The crowd's wires seldom meet on a bus, so this adds more buses. It leaves none of them named.
fn add_many_buses(edit rng: Rng, edit source: Drawing) {
  for _, edit sheet in source.sheets {
    sheet.labels.retain(label => model.members(label.text).is_empty())
    for _, edit subsheet in sheet.subsheets {
      subsheet.pins.retain((text, _) => model.members(text).is_empty())
    }

    for _ in 0..20 { sheet.buses.push(random_line(edit rng)) }
  }
}

// The crowd seldom shorts a bundle, so this adds spots that each tie two or three names together.
// They're members or whole bundles, as labels of any scope or as subsheets' pins.
fn add_ties(edit rng: Rng, edit source: Drawing) {
  for _, edit sheet in source.sheets {
    for row in 0..rng.below(10) {
      at = Point { x: 30, y: i32(row) }
      texts: List<Text> = if rng.chance(0.5) {
        ["D0", "D1", "D2", "D10", "D11", "E0", "E1"]
      } else {
        ["D[0..1]", "D[1..0]", "D[1..2]", "E[1..0]"]
      }

      for _ in 0..rng.between(2, 3) {
        var tied = copy sheet
        (text, use) = (pick(edit rng, texts), rng.below(4))
        if use < tied.subsheets.size {
          tied.subsheets.value_at(use).pins[text] = at
        } else {
          tied.labels.push(Label { text, at, scope: Scope.all[rng.below(3)] })
        }

        if model.clashes("", tied).is_empty() { sheet = tied }
      }
    }
  }
}

// Puts dots on and around the crowd, some of them twice. They would join buses that don't line up,
// so all the bundles are made the same.
fn add_dots(edit rng: Rng, edit source: Drawing) {
  for _, edit sheet in source.sheets {
    for edit label in sheet.labels { label.text = as_one_bundle(label.text) }
    for _, edit subsheet in sheet.subsheets {
      subsheet.pins = Map.of_pairs(subsheet.pins.map((text, at) => (as_one_bundle(text), at)))
    }

    for _ in 0..80 {
      sheet.junctions.push(Point { x: i32(rng.between(-2, 6)), y: i32(rng.between(-2, 6)) })
    }
  }
}

fn as_one_bundle(text: Name) -> Name {
  if model.members(text).is_empty() { text } else { "D[0..1]" }
}

// Gives some parts hidden pins, whose texts are often those of labels or of bundles' members.
fn add_hidden_pins(edit rng: Rng, edit source: Drawing) {
  source.symbols["H"] = source.symbols["Q"]
  for number in ["7", "14"] {
    source.symbols["H"].hidden[number] = pick(edit rng, ["VCC", "LONG_NAME_1", "D0", "D1", "E0"])
  }

  for _, edit sheet in source.sheets {
    for _, edit part in sheet.parts {
      if rng.chance(0.2) { part.symbol = "H" }
    }
  }
}

// The gates are in the crowd, or apart from it where they touch only each other. No package has a
// symbol twice. U1 is also a plain part's reference, and a gate's key.
fn add_gates(edit rng: Rng, edit source: Drawing) {
  add_gate_symbols(edit rng, edit source)
  var used = Set<(Text, Text, Text)>()
  for name, _ in copy source.sheets {
    is_global = model.copies(source).count(each => each.1 == name) <= 1 and rng.chance(0.7)
    edit sheet = source.sheets[name]
    for key in ["U1", "U1A", "U1B", "R1", "U2A", "U2B", "B0"] {
      (package, symbol) = (pick(edit rng, ["U1", "U1", "u1", "U2"]), "G{rng.below(6)}")
      scope: drawing.GateScope? = if is_global and package != "U2" { :global } else { none }
      if not used.add((if scope is none { name } else { "" }, package, symbol)) { continue }

      sheet.parts[key] = Part {
        symbol,
        at: if rng.chance(0.5) {
          random_point(edit rng)
        } else {
          Point { x: 40, y: i32(rng.below(4)) }
        },
        package,
        scope,
        value: if rng.chance(0.3) { "value of {package}" } else { none },
        footprint: if rng.chance(0.3) { "footprint of {package}" } else { none },
      }
    }

    if sheet.parts.any((_, part) => part.package == "U1") {
      sheet.parts.retain((key, part) => key != "U1" or part.package is not none)
    }
  }
}

// Each has a pin of its own, and shows or hides pins that all of them share.
fn add_gate_symbols(edit rng: Rng, edit source: Drawing) {
  for at in 0..6 {
    var symbol = Symbol { pins: Map() }
    symbol.pins["{at}"] = Point { x: -1, y: 0 }
    for row, number in ["8", "14"] {
      if rng.chance(0.6) {
        symbol.pins[number] = Point { x: 1, y: i32(row) }
        symbol.shared.push(number)
      } else if rng.chance(0.5) {
        symbol.hidden[number] = pick(edit rng, ["VCC", "D0", "D1"])
      }
    }

    source.symbols["G{at}"] = symbol
  }
}

// The symbols have one to three tips, which this often puts on one spot.
fn stack_pins(edit rng: Rng, edit source: Drawing) {
  for _, edit symbol in source.symbols {
    for _, edit tip in symbol.pins { tip = Point { x: 0, y: i32(rng.below(2)) } }
  }
}

// Puts marks on and around the crowd, on the gates apart from it, and on the bundles' own spots.
// Some are given twice.
fn add_marks(edit rng: Rng, edit source: Drawing) {
  for _, edit sheet in source.sheets {
    for _ in 0..rng.below(40) {
      x = if rng.chance(0.6) { rng.between(-1, 5) } else { [20, 39, 40, 41][rng.below(4)] }
      sheet.no_connects.push(Point { x: i32(x), y: i32(rng.between(-1, 5)) })
    }
  }
}

// It also adds a sheet that nothing uses, as a mistake counts there too.
fn make_risky_edits(edit rng: Rng, edit source: Drawing) {
  source.sheets["spare"] = random_sheet(edit rng, random_texts(edit rng), ["leaf"])
  for _ in 0..=rng.below(3) { make_risky_edit(edit rng, edit source) }

  if rng.chance(0.2) { add_risky_symbol(edit rng, edit source) }
}

// Makes an edit that may get the drawing refused, or may be harmless.
fn make_risky_edit(edit rng: Rng, edit source: Drawing) {
  sheet_names: List<Text> = ["top", "middle", "leaf", "spare", "missing"]
  if rng.chance(0.1) { source.top = pick(edit rng, sheet_names) }

  edit sheet = source.sheets[pick(edit rng, sheet_names[..4])]
  text = pick(edit rng, if rng.chance(0.1) { model.malformed } else { bundle_texts })
  at = if rng.chance(0.5) {
    random_point(edit rng)
  } else {
    Point { x: 20, y: 2 + i32(rng.below(2)) }
  }

  match rng.below(8) {
    0 => sheet.subsheets["extra"] = Subsheet { sheet: pick(edit rng, sheet_names) }
    1 => sheet.parts["X1"] = part_near_the_edge(edit rng)
    2 => sheet.buses.push(random_line(edit rng))
    3 => if sheet.subsheets.size > 0 { sheet.subsheets.value_at(0).pins[text] = at }
    4 => sheet.labels.push(Label { text, at, scope: Scope.all[rng.below(3)] })
    5 => for each in ["D[0..1]", pick(edit rng, ["D[1..0]", "D[1..2]", "E[1..0]"])] {
      uses = sheet.subsheets.size
      if uses > 0 { sheet.subsheets.value_at(rng.below(uses)).pins[each] = at }
    }
    else => for each in ["D[0..1]", pick(edit rng, ["D[1..0]", "D[1..2]", "E[1..0]"])] {
      sheet.labels.push(Label { text: each, at, scope: Scope.all[rng.below(3)] })
    }
  }
}

// No part uses it, as a mistake counts all the same.
fn add_risky_symbol(edit rng: Rng, edit source: Drawing) {
  var symbol = source.symbols["Q"]
  texts: List<Text> = ["VCC", "D[3]", "D[0..1]", pick(edit rng, model.malformed)]
  symbol.hidden[pick(edit rng, ["1", "3", "4"])] = pick(edit rng, texts)
  source.symbols["spare"] = symbol
}

fn part_near_the_edge(edit rng: Rng) -> Part {
  places = [i32.min_value(), i32.min_value() + 1, 0, i32.max_value() - 1, i32.max_value()]
  Part {
    symbol: if rng.chance(0.2) { "missing" } else { "Q" },
    at: Point { x: places[rng.below(5)], y: places[rng.below(5)] },
    rotation: 90 * rng.below(4),
    mirror: rng.chance(0.5),
  }
}

// Changes one thing about a gate or its symbol, which may get the drawing refused.
fn make_risky_gate(edit rng: Rng, edit source: Drawing) {
  edit symbol = source.symbols["G{rng.below(6)}"]
  change = rng.below(8)
  if change == 0 { _ = symbol.shared.pop() }
  if change == 1 { symbol.shared.push(pick(edit rng, ["1", "8", "14"])) }

  source.sheets["spare"] = source.sheets["leaf"]
  edit sheet = source.sheets[pick(edit rng, ["top", "middle", "leaf", "spare"])]
  edit part = sheet.parts.value_at(rng.below(sheet.parts.size))
  match change {
    2 => part.package = pick(edit rng, ["U1", "U2", "B1"])
    3 | 4 => part.scope = drawing.GateScope.all[rng.below(2)]
    5 => part.value = "another"
    6 => part.footprint = "another"
    7 => part.symbol = "G{rng.below(6)}"
    else => {}
  }
}
