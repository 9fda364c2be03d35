// A lemma for the claims of `Board.of`.

part of board

proof fn pins_of_one_more_copy(
  pins: [Pin],
  parts: [Part],
  new_pins: [Pin],
  new_parts: [Part],
  added: Circuit,
  sheet: drawing.Sheet,
  source: Drawing,
) {
  require lists_each_pin_once(pins, parts, source), added.has_the_pins_of(sheet, source.symbols)
  require new_parts.map(part => part.drawn) == sheet.parts.values(),
    new_pins.size == added.pins.size
  require every at, pin in new_pins {
    pin.part == parts.size + added.pins[at].part and pin.number == added.pins[at].number
  }

  claim lists_each_pin_once(pins + new_pins, parts + new_parts, source)

  pairs = (pins + new_pins).map(pin => (pin.part, pin.number))
  prove every at, pin in pins { pairs[at].0 == pin.part and pairs[at].1 == pin.number }
  prove every at, pin in added.pins {
    pairs[pins.size + at].0 == parts.size + pin.part and pairs[pins.size + at].1 == pin.number
  }

  prove every at, part in parts {
    every number in drawing.pin_numbers(source.symbols, part.drawn.symbol) {
      any pin in pairs { pin.0 == at and pin.1 == number }
    }
  } by {
    prove parts.map(each => each.drawn)[at] == part.drawn
  }

  prove every at in parts.size..parts.size + new_parts.size {
    every number in drawing.pin_numbers(source.symbols, new_parts[at - parts.size].drawn.symbol) {
      any pin in pairs { pin.0 == at and pin.1 == number }
    }
  } by {
    prove sheet.parts.values()[at - parts.size] == new_parts[at - parts.size].drawn
    prove any pin in added.pins { pin.part == at - parts.size and pin.number == number }
  }
}

proof fn local_nets_have_one_path(
  pins: [Pin],
  parts: [Part],
  all: Copies,
  source: Drawing,
  nets: [Size],
) {
  require drawing.has_only_local_labels(source), copies.are_circuits_of(all.circuits, source)
  require all.nets() returns _, all.nets() == nets, have_own_nets(pins, parts, all, source, nets)
  claim keeps_copies_apart(pins, parts)

  prove every each in all.circuits {
    each.signals.globals.size == 0 and each.signals.ports.size == 0
  } by {
    if each.signals.globals.size > 0 {
      prove each.signals.globals.has(each.signals.globals.key_at(0))
    }

    if each.signals.ports.size > 0 { prove each.signals.ports.has(each.signals.ports.key_at(0)) }
  }

  copies.nothing_else_joins(all)
  prove every a in pins {
    every b in pins {
      if a.net == b.net {
        a.part < parts.size and b.part < parts.size and parts[a.part].path == parts[b.part].path
      }
    }
  } by {
    one_node_has_one_path(pins, parts, all, source, nets, a, b)
  }
}

proof fn one_node_has_one_path(
  pins: [Pin],
  parts: [Part],
  all: Copies,
  source: Drawing,
  nets: [Size],
  a: Pin,
  b: Pin,
) {
  require have_own_nets(pins, parts, all, source, nets), pins.has(a), pins.has(b), a.net == b.net
  require every j, net in nets {
    every i in 0..j { nets[i] != net }
  }

  claim a.part < parts.size and b.part < parts.size and parts[a.part].path == parts[b.part].path

  if all.instances.find_where(each => any drawn in all.circuits[each.sheet].pins {
    has_own_net(a, parts, each, drawn, source, nets)
  }) is some(i)
      and all.instances.find_where(each => any drawn in all.circuits[each.sheet].pins {
        has_own_net(b, parts, each, drawn, source, nets)
      }) is some(j) {
    prove i == j
    prove parts.get(a.part)?.path == all.instances[i].path
  }
}
