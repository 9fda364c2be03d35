// Turns one drawn sheet into a circuit, which has no geometry left in it.

import ./drawing { Line, Sheet, Symbol }
import ./findings { Problem, Warning, WarningKind }
import ./geometry { Point, Segment }
import ./links
import ./names { Name }
import ./signals { Signals }
import ./wiring

// Things that are connected within the sheet have the same node, which is below `node_count`.
pub data Circuit { node_count: Size, pins: List<Pin>, signals: Signals, warnings: List<Warning> }

// `part` is a position among the sheet's parts.
pub data Pin { part: Size, number: Text, node: Size }

type PlacedPin { part: Size, number: Text, at: Point }

pub fn Circuit.of(name: Str, sheet: Sheet, symbols: Map<Name, Symbol>) -> Circuit {
  placed = place_pins(name, sheet, symbols)
  tags = signals.tags_of(name, sheet)
  wire_tags = tags.filter(tag => tag.bundle is none).map(tag => tag.at)
  bus_tags = tags.filter(tag => tag.bundle is not none).map(tag => tag.at)
  wires =
    wiring.trace(segments(sheet.wires), sheet.junctions, placed.map(pin => pin.at) + wire_tags)

  // A wire may end on a bus, to tap it. Only the wire's label says which member it is.
  wire_ends = wires.loose_ends()
  buses = wiring.trace(segments(sheet.buses), sheet.junctions, bus_tags + wire_ends)

  labeling = signals.follow(name, sheet, tags, wires, buses)
  roots = links.roots(labeling.node_count, labeling.joins)

  // Every copy of the sheet pays for its nodes, so only those with a pin or a name are numbered.
  var nodes = Map<Size, ()>()
  named = labeling.signals.renumbered(node => nodes.position_or_insert(roots[node], ()))
  pins = placed.map(pin => {
    node = nodes.position_or_insert(roots[wires.piece_at(pin.at)], ())
    Pin { part: pin.part, number: pin.number, node }
  })

  empty_lines =
    (sheet.wires + sheet.buses).filter_map(((from, to)) => if from == to { from } else { none })
  warnings = warn(name, :dangling_wire, wire_ends.filter(end => not buses.has_line_at(end)))
    + warn(name, :dangling_bus, buses.loose_ends())
    + warn(name, :doubtful_crossing, wires.doubtful_crossings() + buses.doubtful_crossings())
    + warn(name, :empty_line, empty_lines)

  Circuit { node_count: nodes.size, pins, signals: named, warnings }
}

fn place_pins(name: Str, sheet: Sheet, symbols: Map<Name, Symbol>) -> List<PlacedPin> {
  var placed = List<PlacedPin>()
  for position in 0..sheet.parts.size {
    reference = sheet.parts.key_at(position)
    part = sheet.parts.value_at(position)
    symbol = symbols.get(part.symbol) else fail Problem.unknown_symbol(name, reference, part.symbol)
    for number, offset in symbol.pins {
      at = geometry.place(offset, part.at, part.rotation, part.mirror)
        else fail Problem.pin_out_of_range(name, reference)
      placed.push(PlacedPin { part: position, number, at })
    }
  }

  placed
}

fn segments(lines: [Line]) -> List<Segment> {
  lines.filter_map(((from, to)) => Segment.between(from, to))
}

fn warn(sheet: Str, kind: WarningKind, points: [Point]) -> List<Warning> {
  points.map(at => Warning { kind, sheet, at })
}
