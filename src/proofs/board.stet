// A lemma for the claims of `Board.of`.

part of board

proof fn pins_of_one_more_copy(
  pins: [Pin],
  parts: [Part],
  new_pins: [Pin],
  new_parts: [Part],
  added: Circuit,
  sheet: drawing.Sheet,
  source: Drawing,
) {
  require lists_each_pin_once(pins, parts, source), added.has_the_pins_of(sheet, source.symbols)
  require new_parts.map(part => part.drawn) == sheet.parts.values(),
    new_pins.size == added.pins.size
  require every at, pin in new_pins {
    pin.part == parts.size + added.pins[at].part and pin.number == added.pins[at].number
  }

  claim lists_each_pin_once(pins + new_pins, parts + new_parts, source)

  pairs = (pins + new_pins).map(pin => (pin.part, pin.number))
  prove every at, pin in pins { pairs[at].0 == pin.part and pairs[at].1 == pin.number }
  prove every at, pin in added.pins {
    pairs[pins.size + at].0 == parts.size + pin.part and pairs[pins.size + at].1 == pin.number
  }

  prove every at in parts.size..parts.size + new_parts.size {
    every number in drawing.pin_numbers(source.symbols, new_parts[at - parts.size].drawn.symbol) {
      any pin in pairs { pin.0 == at and pin.1 == number }
    }
  }
}

proof fn local_nets_have_one_path(
  pins: [Pin],
  parts: [Part],
  all: Copies,
  source: Drawing,
  nets: [Size],
) {
  require drawing.has_only_local_labels(source), copies.are_circuits_of(all.circuits, source)
  require all.nets() returns _, all.nets() == nets, have_own_nets(pins, parts, all, source, nets)
  claim keeps_copies_apart(pins, parts)

  copies.nothing_else_joins(all)
}
