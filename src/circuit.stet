// Turns one drawn sheet into a circuit, which has no geometry left in it.

import ./drawing { Line, Sheet, Symbol }
import ./findings { Problem, Warning, WarningKind }
import ./geometry { Point, Segment }
import ./names { Name }
import ./wiring

// Things that are connected within the sheet have the same node, which is below `node_count`.
pub data Circuit { node_count: Size, pins: List<Pin>, warnings: List<Warning> }

// `part` is a position among the sheet's parts.
pub data Pin { part: Size, number: Text, node: Size }

type PlacedPin { part: Size, number: Text, at: Point }

pub fn Circuit.of(name: Str, sheet: Sheet, symbols: Map<Name, Symbol>) -> Circuit {
  placed = place_pins(name, sheet, symbols)
  wires = wiring.trace(segments(sheet.wires), sheet.junctions, placed.map(pin => pin.at))
  pins = placed.map(pin => Pin { part: pin.part, number: pin.number, node: wires.piece_at(pin.at) })

  empty_lines = sheet.wires.filter_map(((from, to)) => if from == to { from } else { none })
  warnings = warn(name, :dangling_wire, wires.loose_ends())
    + warn(name, :doubtful_crossing, wires.doubtful_crossings())
    + warn(name, :empty_line, empty_lines)

  Circuit { node_count: wires.piece_limit(), pins, warnings }
}

fn place_pins(name: Str, sheet: Sheet, symbols: Map<Name, Symbol>) -> List<PlacedPin> {
  var placed = List<PlacedPin>()
  for position in 0..sheet.parts.size {
    reference = sheet.parts.key_at(position)
    part = sheet.parts.value_at(position)
    symbol = symbols.get(part.symbol) else fail Problem.unknown_symbol(name, reference, part.symbol)
    for number, offset in symbol.pins {
      at = geometry.place(offset, part.at, part.rotation, part.mirror)
        else fail Problem.pin_out_of_range(name, reference)
      placed.push(PlacedPin { part: position, number, at })
    }
  }

  placed
}

fn segments(lines: [Line]) -> List<Segment> {
  lines.filter_map(((from, to)) => Segment.between(from, to))
}

fn warn(sheet: Str, kind: WarningKind, points: [Point]) -> List<Warning> {
  points.map(at => Warning { kind, sheet, at })
}
