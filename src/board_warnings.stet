// Finds the warnings that need the whole board, and adds them to the sheets' own.

import ./board { Board }
import ./drawing { Drawing }
import ./entries { Part, Pin }
import ./findings { Warning, WarningKind }
import ./listed_pins { listed_as, named_pin }
import ./packages { Packing }
import ./warning_order

pub spec fn has_warning(
  warnings: [Warning],
  kind: WarningKind,
  pin: board.Pin,
  parts: [Part],
  packing: Packing,
) -> Bool {
  listed_as(pin, parts, packing) is some(written)
    and any warning in warnings { is_about(warning, kind, written) }
}

spec fn is_about(warning: Warning, kind: WarningKind, pin: Pin) -> Bool {
  warning.kind == kind
    and warning.name is some(name)
    and name.bytes == pin.part.bytes + ['/'] + pin.pin.bytes
}

pub spec fn reports_each(pins: [Pin], kind: WarningKind, warnings: [Warning]) -> Bool {
  every pin in pins {
    any warning in warnings { is_about(warning, kind, pin) }
  }
}

pub spec fn reports_joining_pins(
  board: Board,
  packing: Packing,
  parts: [Part],
  warnings: [Warning],
) -> Bool {
  every at in packing.joining_pins {
    board.pins.get(at) is some(pin) and has_warning(warnings, :joined_by_pin, pin, parts, packing)
  }
}

// A warning that names a sheet is that sheet's own, or is about a namesake that the board has
// there.
pub spec fn is_accounted_for(warning: Warning, board: Board) -> Bool {
  warning.sheet is none
    or board.warnings.has(warning)
    or is_about_a_namesake(warning, board.namesakes)
}

spec fn is_about_a_namesake(warning: Warning, namesakes: [board.Namesake]) -> Bool {
  any each in namesakes {
    warning == Warning { kind: :apart_from_global, sheet: each.sheet, name: each.text }
  }
}

// Returns all of the list's warnings, in its order. It takes the board, so as not to copy the
// sheets' warnings.
pub fn all_warnings(
  source: Drawing,
  take board: Board,
  packing: Packing,
  parts: [Part],
  connected_marks: [Pin],
) -> List<Warning> {
  claim findings.has_no_repeats(result)
    and every warning in (old board).warnings { result.has(warning) }
  claim every warning in result { is_accounted_for(warning, old board) }

  claim reports_joining_pins(old board, packing, parts, result)
  claim reports_each(connected_marks, :connected_no_connect, result)

  found = joined_globals(board.labels, packing.nets)
    + joined_by_pins(board, packing, parts)
    + pin_warnings(:connected_no_connect, connected_marks)
    + apart_from_globals(board.namesakes, packing.nets)
    + shorted_parts(source, board, packing, parts)
  warning_order.arrange((take board.warnings) + found, source)
}

// Two global names on one net are often a short, such as VCC to GND.
fn joined_globals(labels: [board.Label], nets: [Size]) -> List<Warning> {
  claim every warning in result { warning.sheet is none }

  by_net = labels.filter(label => label.path is none).group_by(label => nets[label.net])
  by_net.values().filter(globals => globals.size > 1).map(globals => {
    Warning {
      kind: :joined_globals,
      sheet: none,
      name: globals.map(label => label.text).join(", "),
    }
  })
}

// A shared pin can short two supplies with no wire to see.
fn joined_by_pins(board: Board, packing: Packing, parts: [Part]) -> List<Warning> {
  claim every warning in result { warning.sheet is none }
  claim reports_joining_pins(board, packing, parts, result)

  joining = packing.joining_pins.map(at => named_pin(board.pins[at], parts, packing))
  pin_warnings(:joined_by_pin, joining)
}

fn pin_warnings(kind: WarningKind, pins: [Pin]) -> List<Warning> {
  claim every warning in result { warning.sheet is none }
  claim reports_each(pins, kind, result)

  pins.map(pin => Warning { kind, sheet: none, name: "{pin.part}/{pin.pin}" })
}

// A local VCC that doesn't reach the global one can leave chips without power.
fn apart_from_globals(namesakes: [board.Namesake], nets: [Size]) -> List<Warning> {
  claim every warning in result { is_about_a_namesake(warning, namesakes) }

  namesakes
    .filter(each => nets[each.net] != nets[each.global_net])
    .map(each => Warning { kind: :apart_from_global, sheet: each.sheet, name: each.text })
}

// A part with two pins does nothing if they're connected, as when it's dropped on a wire.
fn shorted_parts(source: Drawing, board: Board, packing: Packing, parts: [Part]) -> List<Warning> {
  claim every warning in result { warning.sheet is none }

  var shorted = List<Text>()
  for pins in board.pins.chunks_by(pin => pin.part) {
    [one, other, ..] = pins else continue  // Hidden pins come after those with tips.
    if packing.nets[one.net] != packing.nets[other.net] { continue }

    tips = source.symbols[board.parts[one.part].drawn.symbol].pins
    if tips.size == 2 and tips[one.number] != tips[other.number] {
      shorted.push(parts[packing.owners[one.part]].name)
    }
  }

  shorted.map(name => Warning { kind: :shorted_part, sheet: none, name })
}
