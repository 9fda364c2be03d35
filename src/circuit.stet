// Turns one drawn sheet into a circuit, which has no geometry left in it.

part proofs/circuit

import ./drawing { Line, Scope, Sheet, Symbol }
import ./findings { Problem, Warning, WarningKind }
import ./geometry { Point, PointIndex, Segment }
import ./links
import ./names { Name }
import ./signals { Labeling, Signals, Tag }
import ./wiring { Wiring }

// Things that are connected within the sheet have the same node.
pub type Circuit {
  pub readonly node_count: Size,
  pub readonly pins: List<Pin>,
  pub readonly signals: Signals,
  pub readonly warnings: List<Warning>,
}
  // A higher number would be a node of the next copy.
  claim every pin in @pins { pin.node < @node_count }
  claim @signals.has_nodes_below(@node_count)

// `part` is a position among the sheet's parts. A marked pin has a no-connect mark on its tip.
pub data Pin { part: Size, number: Text, node: Size, is_marked: Bool }

type PlacedPin { part: Size, number: Text, place: Place }

// A hidden pin has no tip, and is on the global label with its text.
type Place = tip(Point) | hidden(Name)

// A sheet with its connections worked out. `roots` has the root of each of the labeling's nodes.
type Traced {
  name: Text,
  pins: List<PlacedPin>,
  tags: List<Tag>,
  wires: Wiring,
  buses: Wiring,
  labeling: Labeling,
  roots: List<Size>,
}

// A name leads out of the sheet only if a label with that scope has it. A hidden pin counts as a
// global label.
pub spec fn Circuit.keeps_the_scopes_of(self, sheet: Sheet, symbols: Map<Name, Symbol>) -> Bool {
  (every text, _ in @signals.globals { has_global(sheet, symbols, text) })
    and every text, _ in @signals.ports { has_label(sheet, :port, text) }
}

spec fn has_global(sheet: Sheet, symbols: Map<Name, Symbol>, name: Text) -> Bool {
  has_label(sheet, :global, name) or drawing.has_hidden_pin(sheet, symbols, name)
}

spec fn has_label(sheet: Sheet, scope: Scope, name: Text) -> Bool {
  any label in sheet.labels {
    label.scope == scope and signals.stands_for(label.text, name)
  }
}

pub spec fn Circuit.has_the_pins_of(self, sheet: Sheet, symbols: Map<Name, Symbol>) -> Bool {
  drawing.are_the_pins(@pins.map(pin => (pin.part, pin.number)), sheet.parts.values(), symbols)
}

pub spec fn Circuit.has_the_marks_of(self, sheet: Sheet, symbols: Map<Name, Symbol>) -> Bool {
  every pin in @pins {
    sheet.parts.values().get(pin.part) is some(part)
      and pin.is_marked == drawing.is_marked(part, pin.number, sheet, symbols)
  }
}

// Each mark that misses has a warning that says where it is.
pub spec fn reports_each_miss(
  warnings: [Warning],
  name: Text,
  sheet: Sheet,
  symbols: Map<Name, Symbol>,
) -> Bool {
  every at in sheet.no_connects {
    if drawing.misses(at, sheet, symbols) {
      warnings.has(Warning { kind: :loose_no_connect, sheet: name, at })
    }
  }
}

// Two members of a bundle that's drawn on the sheet, as a label or a subsheet's pin, are connected.
spec fn Circuit.shorts_a_bundle_of(self, sheet: Sheet) -> Bool {
  (any label in sheet.labels {
    scope = if label.scope == :global { @signals.globals } else { @signals.locals }
    signals.joins_members(label.text, scope)
  })
    or any at, pins in @signals.subsheet_pins {
      at < sheet.subsheets.size
        and any text, _ in sheet.subsheets.value_at(at).pins { signals.joins_members(text, pins) }
    }
}

spec fn pairs(pins: [PlacedPin]) -> [(Size, Text)] { pins.map(pin => (pin.part, pin.number)) }

spec fn have_their_tips(pins: [PlacedPin], sheet: Sheet, symbols: Map<Name, Symbol>) -> Bool {
  every pin in pins {
    sheet.parts.values().get(pin.part) is some(part) and match pin.place {
      :tip(at) => drawing.tip_of(part, pin.number, symbols) == at
      :hidden(_) => drawing.tip_of(part, pin.number, symbols) is none
    }
  }
}

pub fn Circuit.of(name: Text, sheet: Sheet, symbols: Map<Name, Symbol>) -> Circuit {
  proved require drawing.hide_no_drawn_pin(symbols)
  claim if succeeds { result.has_the_pins_of(sheet, symbols) }
  claim if succeeds { result.keeps_the_scopes_of(sheet, symbols) }
  claim if succeeds { result.has_the_marks_of(sheet, symbols) }
  claim if succeeds { reports_each_miss(result.warnings, name, sheet, symbols) }

  // A sheet never shorts one of its bundles in silence.
  claim if succeeds and result.shorts_a_bundle_of(sheet) {
    any warning in result.warnings { warning.kind == :joined_members }
  }

  traced = trace_sheet(name, sheet, symbols)

  // Every copy of the sheet pays for its nodes, so only those with a pin or a name are numbered.
  var nodes = Map<Size, ()>()
  named = traced.labeling.signals.renumbered(traced.roots, edit nodes)
  marks = Set.of(sheet.no_connects)
  pins = traced.pins.map(pin => {
    node = nodes.position_or_insert(traced.root_of(pin), ())
    is_marked = pin.place is :tip(at) and marks.has(at)
    Pin { part: pin.part, number: pin.number, node, is_marked }
  })

  prove pins.map(pin => (pin.part, pin.number)) == pairs(traced.pins)
  warnings = traced.line_warnings(sheet)
    + traced.tap_warnings()
    + traced.label_warnings()
    + traced.member_warnings(named)
    + traced.warn(:loose_no_connect, marks_that_miss(sheet, traced.pins))
    + traced.warn(:joined_taps, traced.joined_taps(sheet))
  Circuit { node_count: nodes.size, pins, signals: named, warnings }
}

fn trace_sheet(name: Str, sheet: Sheet, symbols: Map<Name, Symbol>) -> Traced {
  proved require drawing.hide_no_drawn_pin(symbols)
  claim if succeeds {
    drawing.are_the_pins(pairs(result.pins), sheet.parts.values(), symbols)
  }

  claim if succeeds { have_their_tips(result.pins, sheet, symbols) }

  claim if succeeds {
    every text, _ in result.labeling.signals.globals { has_global(sheet, symbols, text) }
  }

  claim if succeeds {
    every text, _ in result.labeling.signals.ports { has_label(sheet, :port, text) }
  }

  claim if succeeds {
    signals.leaves_none_out(result.tags, sheet)
      and every tag in result.tags { signals.is_read(tag) }
  }

  pins = place_pins(name, sheet, symbols)
  tags = signals.tags_of(name, sheet)
  wire_tags = tags.filter(tag => tag.bundle is none)
  wires = trace_lines(sheet.wires, sheet.junctions, wire_tags, tips(pins))

  // A wire's free end may be on a bus, to tap it. Only the wire's labels say which member it is.
  bus_tags = tags.filter(tag => tag.bundle is not none)
  buses = trace_lines(sheet.buses, sheet.junctions, bus_tags, wires.free_ends())

  hidden: List<Name> = pins.filter_map(pin => if pin.place is :hidden(text) { text } else { none })
  labeling = signals.follow(name, sheet, tags, hidden, wires, buses)
  roots = links.roots(labeling.node_count, labeling.joins)
  Traced { name, pins, tags, wires, buses, labeling, roots }
}

fn Traced.root_at(self, point: Point) -> Size { @roots[@wires.piece_at(point)] }

fn Traced.root_of(self, pin: PlacedPin) -> Size {
  match pin.place {
    :tip(at) => @root_at(at)
    :hidden(text) => @roots[@labeling.signals.globals[text]]
  }
}

fn tips(pins: [PlacedPin]) -> List<Point> {
  pins.filter_map(pin => if pin.place is :tip(at) { at } else { none })
}

fn place_pins(name: Str, sheet: Sheet, symbols: Map<Name, Symbol>) -> List<PlacedPin> {
  proved require drawing.hide_no_drawn_pin(symbols)
  claim if succeeds {
    drawing.are_the_pins(pairs(result), sheet.parts.values(), symbols)
  }

  claim if succeeds { have_their_tips(result, sheet, symbols) }

  claim if succeeds {
    every pin in result {
      if pin.place is :hidden(text) { drawing.has_hidden_pin(sheet, symbols, text) }
    }
  }

  var placed = List<PlacedPin>()
  for position in 0..sheet.parts.size {
    key = sheet.parts.key_at(position)
    part = sheet.parts.value_at(position)
    symbol = symbols.get(part.symbol) else fail Problem.unknown_symbol(name, key, part.symbol)
    spec before = placed
    for done in 0..symbol.pins.size {
      invariant placed.size == before.size + done and placed[..before.size] == before

      at = geometry.place(symbol.pins.value_at(done), part.at, part.rotation, part.mirror)
        else fail Problem.pin_out_of_range(name, key)
      placed.push(PlacedPin { part: position, number: symbol.pins.key_at(done), place: :tip(at) })
    }

    placed.append(symbol.hidden.map((number, text) => {
      PlacedPin { part: position, number, place: :hidden(text) }
    }))

    proof one_more_part(pairs(before), pairs(placed), sheet.parts.values()[..position + 1], symbols)
  }

  placed
}

// A subsheet's pin is one more terminal, but a label only names the line that it's on.
fn trace_lines(lines: [Line], dots: [Point], tags: [Tag], terminals: List<Point>) -> Wiring {
  subsheet_pins = tags.filter(tag => tag.role is :subsheet_pin(_)).map(tag => tag.at)
  labels = tags.filter(tag => tag.role is :label(_)).map(tag => tag.at)
  wiring.trace(segments_of(lines), dots, terminals + subsheet_pins, labels)
}

fn segments_of(lines: [Line]) -> List<Segment> {
  lines.filter_map(((from, to)) => Segment.between(from, to))
}

fn Traced.line_warnings(self, sheet: Sheet) -> List<Warning> {
  empty_lines = (sheet.wires + sheet.buses).filter(((from, to)) => from == to)
  @warn(:dangling_wire, @wires.loose_ends().filter(end => not @buses.has_line_at(end)))
    + @warn(:dangling_bus, @buses.loose_ends())
    + @warn(:doubtful_crossing, @wires.doubtful_crossings() + @buses.doubtful_crossings())
    + @warn(:doubtful_junction, @wires.doubtful_junctions() + @buses.doubtful_junctions())
    + @warn(:empty_line, empty_lines.map(line => line.0))
    + @warn(:stray_dot, @stray_dots(sheet.junctions))
}

// A dot looks like a connection, so one with nothing to join has probably missed its place.
fn Traced.stray_dots(self, dots: [Point]) -> List<Point> {
  var stray =
    Set.of(dots.filter(dot => not @wires.has_angle_at(dot) and not @buses.has_angle_at(dot)))
  if stray.is_empty() { return [] }

  for at in tips(@pins) + @tags.map(tag => tag.at) + @taps() { stray.swap_remove(at) }

  stray.keys().sorted()
}

// The marks that are on no part's pin and no subsheet's pin, by x and then y.
fn marks_that_miss(sheet: Sheet, pins: [PlacedPin]) -> List<Point> {
  claim every mark in sheet.no_connects {
    result.has(mark)
      or (any pin in pins { pin.place == :tip(mark) })
      or any _, subsheet in sheet.subsheets {
        any _, at in subsheet.pins { at == mark }
      }
  }

  if sheet.no_connects.is_empty() { return [] }

  on_parts = Set.of(tips(pins))
  on_subsheets = Set.of(sheet.subsheets.values().flat_map(each => each.pins.values()))

  prove every point in on_subsheets {
    any _, subsheet in sheet.subsheets { subsheet.pins.values().has(point) }
  }

  loose =
    Set.of(sheet.no_connects.filter(mark => not on_parts.has(mark) and not on_subsheets.has(mark)))
  prove every mark in sheet.no_connects {
    loose.has(mark) or on_parts.has(mark) or on_subsheets.has(mark)
  }

  in_order = loose.keys().sorted()
  prove every mark in loose { in_order.has(mark) }
  in_order
}

fn Traced.taps(self) -> List<Point> { @wires.free_ends().filter(end => @buses.has_line_at(end)) }

// A wire that ends on a bus looks connected, but isn't unless it carries one of the bus's members.
fn Traced.tap_warnings(self) -> List<Warning> {
  var carried = Set<(Size, Size)>()
  for piece, bus in @labeling.named_buses {
    for root in @roots[bus.first_node..bus.first_node + bus.width] { carried.add((piece, root)) }
  }

  @warn(:unknown_tap, @taps().filter(end => not carried.has((@buses.piece_at(end), @root_at(end)))))
}

// Wires that meet on a bus look like separate taps, but are joined whatever their labels say.
fn Traced.joined_taps(self, sheet: Sheet) -> List<Point> {
  if sheet.buses.is_empty() { return [] }

  mixed = @pieces_with_several_texts()
  if mixed.is_empty() { return [] }

  ends = Set.of(segments_of(sheet.wires).flat_map(wire => [wire.start, wire.end])).keys()
  meetings =
    PointIndex(ends.filter(end => @wires.arms_at(end) >= 2 and mixed.has(@wires.piece_at(end))))

  // The buses weren't traced with these points, which would keep a bus's end from dangling.
  buses = geometry.merge_straight_runs(segments_of(sheet.buses))
  Set.of(buses.flat_map(bus => meetings.points_on(bus))).keys()
}

// The pieces of wire that have labels of two or more texts.
fn Traced.pieces_with_several_texts(self) -> Set<Size> {
  var firsts = Map<Size, Name>(), mixed = Set<Size>()
  for tag in @tags {
    if tag.role is :label(_) and tag.bundle is none {
      piece = @wires.piece_at(tag.at)
      if firsts.get_or_insert(piece, tag.text) != tag.text { mixed.add(piece) }
    }
  }

  mixed
}

fn Traced.label_warnings(self) -> List<Warning> {
  // Where a label can sit with no line, and whether it has to be a bundle's.
  var seats = Set.of(tips(@pins).map(at => (at, false)))
  for tag in @tags {
    if tag.role is :subsheet_pin(_) { seats.add((tag.at, tag.bundle is not none)) }
  }

  var warnings = List<Warning>()
  for tag in @tags {
    is_bundle = tag.bundle is not none
    lines = if is_bundle { @buses } else { @wires }
    if not seats.has((tag.at, is_bundle)) and not lines.has_line_at(tag.at) {
      warnings.push(Warning { kind: :loose_label, sheet: @name, at: tag.at, name: tag.text })
    }
  }

  // Some tools join these, so a drawing that comes from one may count on it.
  for name, global in @labeling.signals.globals {
    if @labeling.signals.locals.get(name) is some(local) and @roots[local] != @roots[global] {
      warnings.push(Warning { kind: :local_and_global, sheet: @name, name })
    }
  }

  warnings
}

// Two members of one bundle on one node are often a short, such as D0 to D1.
fn Traced.member_warnings(self, named: Signals) -> List<Warning> {
  proved require every tag in @tags { signals.is_read(tag) }
  claim every tag in @tags {
    if signals.joins_members(tag.text, named.table_for(tag.role)) {
      result.size > 0 and result[0].kind == :joined_members
    }
  }

  lists = named.joined_members(@tags).map((_, members) => members.keys().sorted().join(", "))
  lists.sorted().map(name => Warning { kind: :joined_members, sheet: @name, name })
}

fn Traced.warn(self, kind: WarningKind, points: [Point]) -> List<Warning> {
  points.map(at => Warning { kind, sheet: @name, at })
}
