// A slow, plain account of what README.md says of parts, connections, labels, names and warnings.
// It walks every line a step at a time, in every copy, and shares no code with the program.

import ./drawing { Drawing, Line, Part, Scope, Sheet }
import ./findings { Problem, Warning, WarningKind }
import ./geometry { Point }
import ./names { Name }

// The model knows lines in these directions only.
pub const directions: List<(i32, i32)> = [(1, 0), (0, 1), (1, 1), (1, -1), (2, 1)]

// The bundles that the model knows. They're written out, so that it needs no parser.
pub table members(text: Str) -> List<Text> {
  "D[1..1]"  => ["D1"]
  "E[0..0]"  => ["E0"]
  "D[0..1]"  => ["D0", "D1"]
  "D[1..0]"  => ["D1", "D0"]
  "D[1..2]"  => ["D1", "D2"]
  "E[1..0]"  => ["E1", "E0"]
  "D[0..2]"  => ["D0", "D1", "D2"]
  "D[2..0]"  => ["D2", "D1", "D0"]
  "D[11..9]" => ["D11", "D10", "D9"]
  "D1[0..3]" => ["D10", "D11", "D12", "D13"]
  "E[3..0]"  => ["E3", "E2", "E1", "E0"]
  else       => []
}

const widest_bundle = 4

// The names that a label or a subsheet's pin stands for.
fn names_in(text: Str) -> List<Text> {
  if members(text).is_empty() { [text] } else { members(text) }
}

// Everything that can be connected has a text as its key. A pin's is like "/a R1 2", or
// "global U1 8" in a global package. Where a gate shows a pin, that has a key of its own.
pub type Model {
  neighbors: Map<Text, List<Text>> = Map(),
  labels: Map<Text, Label> = Map(),
  pub pins: List<Text> = [],            // in the list's order
  shown_pins: Map<Text, Text> = Map(),  // the pin's key, by its key on a gate or a plain part
  pub marked_pins: Set<Text> = Set(),
}

// A label's text and its copy's path, which a global label doesn't have.
pub type Label = (Text, Text?)

// Whether one label comes ahead of another.
pub fn precedes(one: Label, other: Label) -> Bool {
  (some(path), some(other_path)) = (one.1, other.1)
    else return one.1 is none and (other.1 is not none or one.0.bytes < other.0.bytes)

  if steps_to(path) != steps_to(other_path) { return steps_to(path) < steps_to(other_path) }
  if one.0 != other.0 { return one.0.bytes < other.0.bytes }
  path.bytes < other_path.bytes
}

fn steps_to(path: Str) -> Int { path.split('/').filter(name => not name.is_empty()).size }

pub fn Model.of(source: Drawing) -> Model {
  var model = Model.with_gates_apart(source)
  for shown, pin in copy model.shown_pins { model.join(shown, pin) }

  model
}

fn Model.with_gates_apart(source: Drawing) -> Model {
  var model = Model {}
  for (path, name) in copies(source) { model.add_sheet(source, source.sheets[name], path) }

  model
}

// Each copy's path and sheet, level by level.
pub fn copies(source: Drawing) -> List<(Text, Text)> {
  var all: List<(Text, Text)> = [("/", source.top)], done = 0
  while done < all.size {
    (path, sheet) = copy all[done]
    for name, subsheet in source.sheets[sheet].subsheets {
      all.push((inner_path(path, name), subsheet.sheet))
    }

    done += 1
  }

  all
}

// A gate or a plain part in one copy.
pub data Placed { path: Text, key: Text, part: Part }

// The path and the reference of the part that it's listed as.
pub fn Placed.owner(self) -> Text {
  "{if @part.scope == :global { "global" } else { @path }} {@part.package else @key}"
}

// What's drawn of each part, in the list's order.
pub fn parts(source: Drawing) -> List<List<Placed>> {
  placed = copies(source).flat_map(((path, name)) => {
    source.sheets[name].parts.map((key, part) => Placed { path, key, part })
  })

  placed.group_by(each => (each.owner(), each.part.package is none)).values()
}

pub fn Model.pins_connected_to(self, pin: Text) -> List<Text> {
  seen = @reached_from(pin)
  @pins.filter(other => seen.has(other)).sorted()
}

pub fn Model.labels_on(self, pin: Text) -> List<Label> {
  var labels = @reached_from(pin).keys().filter_map(key => @labels.get(key))
  labels.sort_with((one, other) => precedes(one, other))
  labels
}

fn Model.reached_from(self, start: Text) -> Set<Text> {
  var seen = Set.of([start]), waiting: List<Text> = [start]
  while waiting.pop() is some(key) {
    for next in @neighbors[key] {
      if not seen.has(next) { waiting.push(next) }
      seen.add(next)
    }
  }

  seen
}

fn Model.join(edit self, a: Text, b: Text) {
  @neighbors.get_or_insert(a, []).push(b)
  @neighbors.get_or_insert(b, []).push(a)
}

fn inner_path(path: Str, name: Str) -> Text {
  if path == "/" { "/{name}" } else { "{path}/{name}" }
}

fn Model.add_sheet(edit self, source: Drawing, sheet: Sheet, path: Str) {
  @add_lines("{path} wire", sheet.wires, sheet.junctions)
  for strand in 0..widest_bundle {
    @add_lines("{path} strand {strand}", sheet.buses, sheet.junctions)
  }

  for key, part in sheet.parts {
    placed = Placed { path, key, part }
    for number, offset in source.symbols[part.symbol].pins {
      @add_pin(placed, number, "{path} wire {tip(part, offset)}")
      if sheet.no_connects.has(tip(part, offset)) { @marked_pins.add("{placed.owner()} {number}") }
    }

    for number, text in source.symbols[part.symbol].hidden {
      @add_pin(placed, number, "global {text}")
      @labels["global {text}"] = (text, none)
    }
  }

  for label in sheet.labels {
    scope = if label.scope == :global { "global" } else { "{path} local" }
    @add_name(path, label.at, label.text, scope)
    if label.scope == :port { @add_name(path, label.at, label.text, "{path} port") }
    for text in names_in(label.text) {
      @labels["{scope} {text}"] = (text, if label.scope == :global { none } else { path })
    }
  }

  for name, subsheet in sheet.subsheets {
    for text, at in subsheet.pins { @add_name(path, at, text, "{inner_path(path, name)} port") }
  }
}

fn Model.add_pin(edit self, placed: Placed, number: Str, place: Text) {
  (shown, pin) = ("{placed.path} shown {placed.key} {number}", "{placed.owner()} {number}")
  @pins.push_unique(pin)
  @shown_pins[shown] = pin
  @join(shown, place)
}

fn Model.add_name(edit self, path: Str, at: Point, text: Str, scope: Str) {
  if members(text).is_empty() { @join("{path} wire {at}", "{scope} {text}") }
  for strand, member in members(text) { @join("{path} strand {strand} {at}", "{scope} {member}") }
}

fn Model.add_lines(edit self, layer: Str, lines: [Line], dots: [Point]) {
  steps = steps_of(lines)
  for step in steps {
    for point in [step.0, step.1] {
      if is_joined(step, point, steps, dots) { @join("{layer} {step}", "{layer} {point}") }
    }

    if steps.has(onward(step)) { @join("{layer} {step}", "{layer} {onward(step)}") }
  }
}

// A part or a group. An unlabeled group wasn't drawn with its text, which comes from its first pin.
pub data Unnamed { text: Text, path: Text?, is_drawn: Bool = true }

// The names of all the parts, or of all the groups. Of the characters that get replaced, it knows
// only the space.
pub fn chosen_names(all: [Unnamed], max_length: Int) -> List<Text> {
  drawn = all.filter(each => each.is_drawn).map(each => each.text)
  wishes = all.map(each => {
    path = each.path else "/"
    is_repeated = drawn.count(text => text == each.text) > 1
    if is_repeated and path != "/" { each.text + path.replace("/", "_") } else { each.text }
  })

  // Those that can keep their drawn names choose first.
  var chosen: List<Text> = List.filled(all.size, "")
  for at, each in all {
    fits = each.text.size <= max_length and not each.text.has(' ')
    if each.is_drawn and wishes[at] == each.text and fits and not has_no_case(chosen, each.text) {
      chosen[at] = each.text
    }
  }

  // Then those that can have their whole names.
  for at, each in all {
    whole = wishes[at].replace(" ", "_")
    is_taken = has_no_case(chosen, whole) or has_no_case(drawn, whole)
    if chosen[at] == "" and each.is_drawn and whole.size <= max_length and not is_taken {
      chosen[at] = whole
    }
  }

  for at, each in all {
    var number = 1
    while chosen[at] == "" {
      suffix = if number == 1 { "" } else { "_{number}" }
      name = wishes[at].replace(" ", "_").first_bytes(max_length - suffix.size) + suffix
      is_own = each.is_drawn and name.equals_no_case_ascii(each.text)
      if not has_no_case(chosen, name) and (is_own or not has_no_case(drawn, name)) {
        chosen[at] = name
      }

      number += 1
    }
  }

  chosen
}

fn has_no_case(texts: [Text], wanted: Str) -> Bool {
  texts.any(text => text.equals_no_case_ascii(wanted))
}

// Names that are meant as bundles, and aren't.
pub const malformed: List<Text> = ["D[0..]", "[0..1]", "D[01..2]", "D[0..65536]", "D[0..1]x"]

// Every reason to refuse the drawing, apart from its size.
pub fn problems(source: Drawing) -> List<Problem> {
  var found = List<Problem>()
  if not source.sheets.has(source.top) { found.push(:unknown_top(source.top)) }

  for name, symbol in source.symbols {
    for number in symbol.shared {
      if not symbol.pins.has(number) { found.push(:unknown_shared_pin(name, number)) }
    }

    for number, text in symbol.hidden {
      if symbol.pins.has(number) { found.push(:hidden_pin_has_tip(name, number)) }
      if malformed.has(text) or layer_of(text) == :bus {
        found.push(:hidden_bundle(name, number, text))
      }
    }
  }

  for name, sheet in source.sheets {
    if sheets_inside(source, name).has(name) { found.push(:contains_itself(name)) }

    var texts = sheet.labels.map(label => label.text)
    for use, subsheet in sheet.subsheets {
      texts += subsheet.pins.keys()
      if not source.sheets.has(subsheet.sheet) {
        found.push(:unknown_sheet(name, use, subsheet.sheet))
      }
    }

    for text in texts {
      if malformed.has(text) { found.push(:malformed_bundle(name, text)) }
    }

    found += misplaced_parts(source, name, sheet) + clashes(name, sheet)
  }

  // The gates can only be looked at if the copies and the symbols are there.
  if not found.is_empty() { return found }

  source.sheets.keys().flat_map(name => misused_gates(source, name))
    + parts(source).flat_map(gates => disagreements(source, gates))
}

// The sheets that one uses, at any depth.
fn sheets_inside(source: Drawing, outer: Name) -> Set<Name> {
  var inside = Set<Name>()
  for _ in 0..source.sheets.size {
    for name, sheet in source.sheets {
      if name == outer or inside.has(name) {
        inside.extend(sheet.subsheets.map((_, subsheet) => subsheet.sheet))
      }
    }
  }

  inside
}

fn misused_gates(source: Drawing, name: Text) -> List<Problem> {
  (drawn, copy_count) = (source.sheets[name].parts, copies(source).count(each => each.1 == name))
  var found = List<Problem>()
  for key, part in drawn {
    reference = part.package else key
    if kind_of(part) == "plain" and part.scope is not none {
      found.push(:scope_without_package(name, key))
    }

    if kind_of(part) == "global" and copy_count > 1 {
      found.push(:global_gate_copied(name, reference))
    }

    for other_key, other in drawn {
      is_reused = (other.package else other_key) == reference and kind_of(other) != kind_of(part)
      if is_reused and copy_count > 0 { found.push(:reference_reused(name, reference)) }
    }
  }

  found
}

fn kind_of(part: Part) -> Str {
  if part.package is none { "plain" } else if part.scope == :global { "global" } else { "local" }
}

fn disagreements(source: Drawing, gates: [Placed]) -> List<Problem> {
  var found = List<Problem>()
  for gate in gates {
    package = gate.part.package else continue
    for other in gates.filter(each => each != gate) {
      if differ(gate.part.value, other.part.value) {
        found.push(:different_values(package, gate.path, gate.key))
      }

      if differ(gate.part.footprint, other.part.footprint) {
        found.push(:different_footprints(package, gate.path, gate.key))
      }

      (ours, theirs) = (source.symbols[gate.part.symbol], source.symbols[other.part.symbol])
      for number, _ in ours.pins {
        if (theirs.pins.has(number) or theirs.hidden.has(number)) and not ours.shared.has(number) {
          found.push(:unshared_pin(package, gate.path, gate.key, number))
        }
      }
    }
  }

  found
}

fn differ(one: Text?, other: Text?) -> Bool {
  one is not none and other is not none and one != other
}

fn misplaced_parts(source: Drawing, name: Str, sheet: Sheet) -> List<Problem> {
  sheet.parts.filter_map((key, part) => {
    symbol =
      source.symbols.get(part.symbol) else return Problem.unknown_symbol(name, key, part.symbol)
    at_zero = Part { ..part, at: Point { x: 0, y: 0 } }
    coordinates = symbol.pins.values()
      .map(offset => tip(at_zero, offset))
      .flat_map(point => { [Int(part.at.x) + point.x, Int(part.at.y) + point.y] })

    if coordinates.all(each => -(1 << 31) <= each < 1 << 31) { return none }
    Problem.pin_out_of_range(name, key)
  })
}

// A bundle's name where it's drawn. Equal members are one signal if their `scope` is equal too.
data BusName { text: Text, at: Point, scope: Text }

// Every way in which two bundles on one of a sheet's buses fail to line up.
pub fn clashes(name: Str, sheet: Sheet) -> List<Problem> {
  var drawn = sheet.labels.map(label => {
    scope = if label.scope == :global { "global" } else { "local" }
    BusName { text: label.text, at: label.at, scope }
  })

  for use, subsheet in sheet.subsheets {
    drawn += subsheet.pins.map((text, at) => BusName { text, at, scope: "inside {use}" })
  }

  bundles = drawn.filter(each => layer_of(each.text) == :bus)

  var buses = Model {}, found = List<Problem>()
  buses.add_lines("bus", sheet.buses, sheet.junctions)
  for bundle in bundles { buses.join("bus {bundle.at}", "bus {bundle.at}") }

  for one in bundles {
    bus = buses.reached_from("bus {one.at}")
    for other in bundles {
      if bus.has("bus {other.at}") { found += clashes_between(name, one, other) }
    }
  }

  found
}

fn clashes_between(sheet: Str, one: BusName, other: BusName) -> List<Problem> {
  (ours, theirs) = (members(one.text), members(other.text))
  if ours.size != theirs.size { return [:unequal_widths(sheet, one.text, other.text)] }

  if one.scope != other.scope { return [] }

  ours
    .filter(member => theirs.has(member) and theirs.find(member) != ours.find(member))
    .map(member => Problem.crossed_members(sheet, member))
}

// All the warnings that the drawing should get, in the list's order, each once.
pub fn warnings(source: Drawing, max_length: Int) -> List<Warning> {
  (model, part_names) = (Model.of(source), names_by_owner(source, max_length))
  found = source.sheets.keys().flat_map(name => sheet_warnings(source, name))
    + model.joined_globals()
    + about_pins(:joined_by_pin, joining_pins(source), part_names)
    + about_pins(:connected_no_connect, model.connected_marked_pins(), part_names)
    + model.apart_from_globals(source)
    + model.shorted_parts(source, part_names)
    + joined_taps(source)

  var each_once = List<Warning>()
  for warning in found { each_once.push_unique(warning) }

  each_once
}

fn sheet_warnings(source: Drawing, name: Text) -> List<Warning> {
  if not copies(source).any(each => each.1 == name) {
    return [Warning { kind: :unused_sheet, sheet: name }]
  }

  sheet = source.sheets[name]
  line_warnings(source, name, sheet)
    + label_warnings(source, name, sheet)
    + joined_members(source, name, sheet)
    + port_warnings(source, name, sheet)
    + loose_marks(source, name, sheet)
}

// Each part's name in the list, by its path and its reference.
fn names_by_owner(source: Drawing, max_length: Int) -> Map<Text, Text> {
  firsts = parts(source).map(drawn => drawn[0])
  unnamed = firsts.map(first => {
    path: Text? = if first.part.scope == :global { none } else { first.path }
    Unnamed { text: first.part.package else first.key, path }
  })

  chosen = chosen_names(unnamed, max_length)
  Map.of_pairs(List.filled_by(firsts.size, at => (firsts[at].owner(), chosen[at])))
}

// They have names such as "U1_a/8", for the pin "/a U1 8", and go by those.
fn about_pins(kind: WarningKind, pins: [Text], part_names: Map<Text, Text>) -> List<Warning> {
  texts = pins.map(pin => {
    (owner, some(number)) = pin.cut_last(' ') else panic("a pin's key ends with its number")
    "{part_names[owner]}/{number}"
  })

  texts.sorted().map(name => Warning { kind, sheet: none, name })
}

// By their first labels.
fn Model.joined_globals(self) -> List<Warning> {
  globals = @labels.filter_map((key, label) => if label.1 is none { key } else { none })
  nets = globals.map(key => @labels_on(key).filter(label => label.1 is none).map(label => label.0))
  Set.of(nets).keys().sorted().filter(texts => texts.size > 1).map(texts => {
    Warning { kind: :joined_globals, sheet: none, name: texts.join(", ") }
  })
}

// The pins that are in several connections with another pin or a label, while the gates are apart.
fn joining_pins(source: Drawing) -> List<Text> {
  apart = Model.with_gates_apart(source)
  apart.pins.filter(pin => {
    places = apart.shown_pins.filter_map((shown, each) => if each == pin { shown } else { none })
    connections = Set.of(places.map(shown => apart.reached_from(shown).keys().sorted()))
    circuits = connections.count(keys => {
      keys.any(
        key => apart.labels.has(key) or (apart.shown_pins.get(key) is some(other) and other != pin)
      )
    })

    circuits >= 2
  })
}

fn Model.connected_marked_pins(self) -> List<Text> {
  @marked_pins.keys().filter(pin => @pins_connected_to(pin) != [pin])
}

// The texts that are local in a copy and global only on other sheets, where the board doesn't
// connect the two. By sheet, and then by text.
fn Model.apart_from_globals(self, source: Drawing) -> List<Warning> {
  var found = Set<(Text, Text)>()
  for (path, name) in copies(source) {
    sheet = source.sheets[name]
    for text in label_names(sheet, [:local, :port]).difference(global_names(source, sheet)) {
      global = "global {text}"
      if @labels.has(global) and not @reached_from(global).has("{path} local {text}") {
        found.add((name, text))
      }
    }
  }

  found.keys().sorted().map(((sheet, name)) => Warning { kind: :apart_from_global, sheet, name })
}

// By their names.
fn Model.shorted_parts(self, source: Drawing, part_names: Map<Text, Text>) -> List<Warning> {
  shorted = parts(source).filter(drawn => drawn.any(placed => @is_shorted(source, placed)))
  texts = shorted.map(drawn => part_names[drawn[0].owner()])
  texts.sorted().map(name => Warning { kind: :shorted_part, sheet: none, name })
}

// Whether it shows just two pins, which have separate tips and are connected.
fn Model.is_shorted(self, source: Drawing, placed: Placed) -> Bool {
  pins = source.symbols[placed.part.symbol].pins
  [one, other] = pins.keys() else return false
  tip(placed.part, pins[one]) != tip(placed.part, pins[other])
    and @reached_from("{placed.owner()} {one}").has("{placed.owner()} {other}")
}

// By sheet, and then by x and y.
fn joined_taps(source: Drawing) -> List<Warning> {
  Set.of(copies(source).map(each => each.1)).keys().sorted().flat_map(name => {
    joined_taps_on(source.sheets[name]).map(at => Warning { kind: :joined_taps, sheet: name, at })
  })
}

fn joined_taps_on(sheet: Sheet) -> List<Point> {
  var wires = Model {}
  wires.add_lines("wire", sheet.wires, sheet.junctions)
  (steps, on_buses) = (steps_of(sheet.wires), ends_of(steps_of(sheet.buses)))
  ordinary = sheet.labels.filter(label => layer_of(label.text) == :wire)
  distinct(ends_of(sheet.wires)).filter(end => {
    if not on_buses.has(end) or arms(steps, sheet.junctions, end) < 2 { return false }

    reached = wires.reached_from("wire {end}")
    labels = ordinary.filter(label => reached.has("wire {label.at}"))
    labels.any(label => label.text != labels[0].text)
  })
}

fn line_warnings(source: Drawing, name: Str, sheet: Sheet) -> List<Warning> {
  (free, bus_steps) = (free_ends(source, sheet), steps_of(sheet.buses))
  taps = free.filter(end => arms(bus_steps, sheet.junctions, end) > 0)
  on_wires = seats_for(:wire, source, sheet) + labels_for(:wire, sheet)
  on_buses = free + seats_for(:bus, source, sheet) + labels_for(:bus, sheet)
  alone = Model.of_one_sheet(source, sheet)
  places: List<(WarningKind, List<Point>)> = [
    (:dangling_wire, free.filter(end => not taps.has(end) and not on_wires.has(end))),
    (:dangling_bus, lone_ends(sheet.buses, sheet.junctions).filter(end => not on_buses.has(end))),
    (:doubtful_crossing, bare_crossings(sheet.wires, sheet.junctions, on_wires)),
    (:doubtful_crossing, bare_crossings(sheet.buses, sheet.junctions, on_buses)),
    (:doubtful_junction, bare_junctions(sheet.wires, sheet.junctions)),
    (:doubtful_junction, bare_junctions(sheet.buses, sheet.junctions)),
    (:empty_line, (sheet.wires + sheet.buses).filter(line => line.0 == line.1).map(line => line.0)),
    (:stray_dot, stray_dots(source, sheet)),
    (:unknown_tap, taps.filter(end => not alone.joins_wire_to_bus(end))),
  ]
  places.flat_map(((kind, points)) => points.map(at => Warning { kind, sheet: name, at }))
}

fn stray_dots(source: Drawing, sheet: Sheet) -> List<Point> {
  (wire_steps, bus_steps) = (steps_of(sheet.wires), steps_of(sheet.buses))
  pins = seats_for(:wire, source, sheet) + seats_for(:bus, source, sheet)
  distinct(sheet.junctions).filter(dot => {
    (wires, buses) = (headings(wire_steps, dot), headings(bus_steps, dot))
    is_angle = Set.of(wires).size > 1 or Set.of(buses).size > 1
    is_tap = wires.size == 1 and buses.size > 0
    not (is_angle or is_tap or pins.has(dot) or sheet.labels.any(label => label.at == dot))
  })
}

fn loose_marks(source: Drawing, name: Str, sheet: Sheet) -> List<Warning> {
  pins = seats_for(:wire, source, sheet) + seats_for(:bus, source, sheet)
  loose = distinct(sheet.no_connects).filter(mark => not pins.has(mark))
  loose.map(at => Warning { kind: :loose_no_connect, sheet: name, at })
}

// The direction of each step that touches a point. Steps in one straight line have the same.
fn headings(steps: [Line], point: Point) -> List<(i32, i32)> {
  touching = steps.filter(step => step.0 == point or step.1 == point)
  touching.map(((from, to)) => (to.x - from.x, to.y - from.y))
}

fn Model.of_one_sheet(source: Drawing, sheet: Sheet) -> Model {
  var model = Model {}
  model.add_sheet(source, sheet, "/")
  model
}

fn Model.joins_wire_to_bus(self, at: Point) -> Bool {
  strands = List.filled_by(widest_bundle, strand => "/ strand {strand} {at}")
  @reached_from("/ wire {at}").has_any(Set.of(strands))
}

fn label_warnings(source: Drawing, name: Str, sheet: Sheet) -> List<Warning> {
  var found = List<Warning>()
  for label in sheet.labels {
    layer = layer_of(label.text)
    steps = steps_of(if layer == :wire { sheet.wires } else { sheet.buses })
    is_seated = seats_for(layer, source, sheet).has(label.at)
    if not is_seated and arms(steps, sheet.junctions, label.at) == 0 {
      found.push(Warning { kind: :loose_label, sheet: name, at: label.at, name: label.text })
    }
  }

  alone = Model.of_one_sheet(source, sheet)
  for text in global_names(source, sheet).intersection(label_names(sheet, [:local, :port])) {
    if not alone.reached_from("global {text}").has("/ local {text}") {
      found.push(Warning { kind: :local_and_global, sheet: name, name: text })
    }
  }

  found
}

fn port_warnings(source: Drawing, name: Str, sheet: Sheet) -> List<Warning> {
  var found = List<Warning>()
  for use, subsheet in sheet.subsheets {
    pins = Set.of(subsheet.pins.keys().flat_map(text => names_in(text)))
    ports = label_names(source.sheets[subsheet.sheet], [:port])
    for text in pins.difference(ports) {
      found.push(Warning { kind: :pin_without_port, sheet: name, name: "{use}/{text}" })
    }

    for text in ports.difference(pins) {
      found.push(Warning { kind: :port_without_pin, sheet: name, name: "{use}/{text}" })
    }
  }

  found
}

// In byte order of their names.
fn joined_members(source: Drawing, name: Str, sheet: Sheet) -> List<Warning> {
  var drawn: List<(Text, Text)> = sheet.labels.map(label => {
    (if label.scope == :global { "global" } else { "/ local" }, label.text)
  })

  for use, subsheet in sheet.subsheets {
    drawn += subsheet.pins.keys().map(text => ("/{use} port", "{text}"))
  }

  // A connection is known by the least of its keys.
  alone = Model.of_one_sheet(source, sheet)
  var joined = Map<Text, Set<Text>>()
  for (scope, text) in drawn {
    for member in members(text) {
      reached = alone.reached_from("{scope} {member}")
      if members(text).any(other => other != member and reached.has("{scope} {other}")) {
        joined.get_or_insert(reached.keys().sorted()[0], Set()).add(member)
      }
    }
  }

  lists = joined.values().map(texts => texts.keys().sorted().join(", "))
  lists.sorted().map(list => Warning { kind: :joined_members, sheet: name, name: list })
}

fn label_names(sheet: Sheet, scopes: [Scope]) -> Set<Text> {
  labels = sheet.labels.filter(label => scopes.has(label.scope))
  Set.of(labels.flat_map(label => names_in(label.text)))
}

fn global_names(source: Drawing, sheet: Sheet) -> Set<Text> {
  var globals = label_names(sheet, [:global])
  for _, part in sheet.parts {
    for _, text in source.symbols[part.symbol].hidden { globals.add(text) }
  }

  globals
}

// The ends of wires that meet no other wire and no pin. Labels have no say in this.
fn free_ends(source: Drawing, sheet: Sheet) -> List<Point> {
  pins = seats_for(:wire, source, sheet)
  lone_ends(sheet.wires, sheet.junctions).filter(end => not pins.has(end))
}

type Layer = wire | bus

fn layer_of(text: Str) -> Layer {
  if members(text).is_empty() { :wire } else { :bus }
}

fn labels_for(layer: Layer, sheet: Sheet) -> List<Point> {
  sheet.labels.filter(label => layer_of(label.text) == layer).map(label => label.at)
}

// The pins of subsheets and of parts that a line of this kind can meet.
fn seats_for(layer: Layer, source: Drawing, sheet: Sheet) -> List<Point> {
  subsheet_pins = sheet.subsheets.values().flat_map(subsheet => {
    subsheet.pins.filter_map((text, at) => if layer_of(text) == layer { at } else { none })
  })

  if layer == :wire { subsheet_pins + tips(source, sheet) } else { subsheet_pins }
}

fn tips(source: Drawing, sheet: Sheet) -> List<Point> {
  sheet.parts.values().flat_map(part => {
    source.symbols[part.symbol].pins.map((_, offset) => tip(part, offset))
  })
}

fn lone_ends(lines: [Line], dots: [Point]) -> List<Point> {
  steps = steps_of(lines)
  distinct(ends_of(lines)).filter(end => arms(steps, dots, end) == 1)
}

// The crossings with no dot that have a line's end on them, or one of `others`.
fn bare_crossings(lines: [Line], dots: [Point], others: List<Point>) -> List<Point> {
  steps = steps_of(lines)
  distinct(ends_of(lines) + others)
    .filter(point => not dots.has(point) and is_crossing(point, steps))
}

// The points with no dot where enough steps are joined to make two lines.
fn bare_junctions(lines: [Line], dots: [Point]) -> List<Point> {
  steps = steps_of(lines)
  distinct(ends_of(lines)).filter(point => not dots.has(point) and arms(steps, dots, point) >= 4)
}

fn ends_of(lines: [Line]) -> List<Point> {
  lines.filter(line => line.0 != line.1).flat_map(line => [line.0, line.1])
}

// By x, and then by y.
fn distinct(points: [Point]) -> List<Point> { Set.of(points).keys().sorted_by(at => (at.x, at.y)) }

// The number of steps that are connected to a point.
fn arms(steps: [Line], dots: [Point], point: Point) -> Int {
  steps.count(step => (step.0 == point or step.1 == point) and is_joined(step, point, steps, dots))
}

// A step is connected to its own end, unless it's part of a crossing there that has no dot.
fn is_joined(step: Line, end: Point, steps: [Line], dots: [Point]) -> Bool {
  dots.has(end)
    or not through(end, steps).any(other => step == other or step == onward(other))
    or not is_crossing(end, steps)
}

// A line goes straight through the point, and there are steps from there to both its sides.
fn is_crossing(point: Point, steps: [Line]) -> Bool {
  through(point, steps).any(((from, _)) => {
    around = ends_of(steps.filter(step => step.0 == point or step.1 == point))
    turns = around.map(to => {
      (point.x - from.x) * (to.y - point.y) - (point.y - from.y) * (to.x - point.x)
    })

    turns.any(turn => turn > 0) and turns.any(turn => turn < 0)
  })
}

// The steps that arrive at a point and go straight on.
fn through(point: Point, steps: [Line]) -> List<Line> {
  steps.filter(step => step.1 == point and steps.has(onward(step)))
}

fn onward(step: Line) -> Line {
  (step.1, Point { x: 2 * step.1.x - step.0.x, y: 2 * step.1.y - step.0.y })
}

// Cuts lines into their smallest steps, each listed once.
fn steps_of(lines: [Line]) -> List<Line> {
  var steps = List<Line>()
  for line in lines {
    points = points_along(line)
    for n in 1..points.size { steps.push_unique((points[n - 1], points[n])) }
  }

  steps
}

// From one end to the other, going in one of the model's directions.
fn points_along(line: Line) -> List<Point> {
  (from, to) = (min(line.0, line.1), max(line.0, line.1))
  (across, up) = (to.x - from.x, to.y - from.y)
  (dx, dy) = directions.first_where(((x, y)) => across * y == up * x)
    else panic("the model knows this line's direction")
  length = if dx == 0 { up / dy } else { across / dx }
  List.filled_by(length + 1, n => Point { x: from.x + dx * i32(n), y: from.y + dy * i32(n) })
}

test "the model walks a line of any length, from either end" {
  ((dx, dy), length) = (each(directions), each(-20, -9, 0, 9, 20))
  far = Point { x: dx * i32(length), y: dy * i32(length) }
  steps = steps_of([(Point { x: 0, y: 0 }, far)])
  expect steps.size == length.abs()
  expect steps.all(((from, to)) => (to.x - from.x, to.y - from.y) == (dx, dy))
  expect length == 0 or ends_of(steps).has(far)
}

fn tip(part: Part, offset: Point) -> Point {
  var point = offset
  if part.mirror { point.x = -point.x }
  for _ in 0..part.rotation / 90 { point = Point { x: -point.y, y: point.x } }

  Point { x: part.at.x + point.x, y: part.at.y + point.y }
}
