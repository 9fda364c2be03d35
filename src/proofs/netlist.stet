// Lemmas that carry the claims on the board's pins over to the drawing's.

part of netlist

proof fn pins_are_listed(
  list: Netlist,
  board: Board,
  packing: Packing,
  source: Drawing,
  max_length: Int,
) {
  require Board.of(source) returns made and identical(made, board)
  require Packing.of(board, source) returns packed and identical(packed, packing)
  require are_as_drawn(list.parts, board.parts, packing.units),
    are_usable(list.parts.map(each => each.name), max_length)
  require listed_pins.are_listed_once(list.groups, list.unconnected, list.parts, board, packing)
  require listed_pins.are_the_nets(list.groups, list.unconnected, list.parts, board, packing)
  claim list.has_each_pin_once(source)
  claim every pin in board.pins { list.has_an_entry_for(pin, packing) }
  claim if drawing.has_only_local_labels(source) and drawing.has_only_local_gates(source) {
    list.keeps_copies_apart()
  }

  parts_have_the_boards_pins(list, board, packing, source)
  prove every pin in board.pins { list.has_an_entry_for(pin, packing) } by {
    pin_has_an_entry(list, board, packing, pin)
  }

  if drawing.has_only_local_labels(source) and drawing.has_only_local_gates(source) {
    packages.local_gates_keep_copies_apart(board, source, packing)
    groups_have_one_path(list, board, packing, source, max_length)
  }
}

proof fn marked_pins_are_accounted_for(
  list: Netlist,
  board: Board,
  packing: Packing,
  connected_marks: [entries.Pin],
) {
  require every pin in board.pins { list.has_an_entry_for(pin, packing) }
  require listed_pins.follow_the_marks(
    list.groups, list.unconnected, connected_marks, list.parts, board, packing,
  )
  require board_warnings.reports_each(connected_marks, :connected_no_connect, list.warnings)
  claim every pin in board.pins {
    if pin.is_marked {
      list.lists_as_open(pin, packing) or list.warns_of(:connected_no_connect, pin, packing)
    }
  }
}

proof fn joining_pins_are_reported(list: Netlist, board: Board, packing: Packing) {
  require board_warnings.reports_joining_pins(board, packing, list.parts, list.warnings)
  claim every pin in board.pins {
    if packages.has_among(packing.joining_pins, pin, board, packing.owners) {
      list.warns_of(:joined_by_pin, pin, packing)
    }
  }
}

spec fn Netlist.has_an_entry_for(self, pin: board.Pin, packing: Packing) -> Bool {
  (any group in @groups { is_among(pin, group.pins, @parts, packing) })
    or any each in @unconnected { is_among(pin, [each.as_pin()], @parts, packing) }
}

proof fn pin_has_an_entry(list: Netlist, board: Board, packing: Packing, pin: board.Pin) {
  require listed_pins.are_listed_once(list.groups, list.unconnected, list.parts, board, packing)
  require board.pins.has(pin), listed_as(pin, list.parts, packing) is not none
  claim list.has_an_entry_for(pin, packing)

  if listed_as(pin, list.parts, packing) is some(written) {
    prove list.mentions(written.part, written.pin) == 1
  }
}

proof fn parts_have_the_boards_pins(
  list: Netlist,
  board: Board,
  packing: Packing,
  source: Drawing,
) {
  require lists_each_pin_once(board.pins, board.parts, source),
    packages.are_packed(board.parts, packing.units, packing.owners),
    are_as_drawn(list.parts, board.parts, packing.units)
  claim every part: Text {
    every number: Text {
      list.has_pin(part, number, source) == any pin in board.pins {
        listed_as(pin, list.parts, packing) == entries.Pin { part, pin: number }
      }
    }
  }

  prove every owner, part in list.parts {
    every number: Text {
      part.has_pin(number, source) == any pin in board.pins {
        packing.owners.get(pin.part) == owner and pin.number == number
      }
    }
  } by {
    part_has_its_units_pins(list.parts, board, packing, source, owner, number)
  }
}

proof fn usable_names_differ(parts: [Part], max_length: Int) {
  require are_usable(parts.map(part => part.name), max_length)
  claim have_own_names(parts)
}

// A listed part has the pins that the board has on any of its units.
proof fn part_has_its_units_pins(
  parts: [Part],
  board: Board,
  packing: Packing,
  source: Drawing,
  owner: Int,
  number: Text,
) {
  require lists_each_pin_once(board.pins, board.parts, source),
    packages.are_packed(board.parts, packing.units, packing.owners),
    are_as_drawn(parts, board.parts, packing.units),
    0 <= owner < parts.size
  claim parts[owner].has_pin(number, source) == any pin in board.pins {
    packing.owners.get(pin.part) == owner and pin.number == number
  }

  prove every at, each in board.parts {
    entries.shows(each.drawn.symbol, number, source)
      == any pin in board.pins { pin.part == at and pin.number == number }
  }
}

proof fn member_is_on_the_board(
  list: Netlist,
  board: Board,
  packing: Packing,
  source: Drawing,
  max_length: Int,
  group: Group,
  part: Part,
) {
  require lists_each_pin_once(board.pins, board.parts, source),
    packages.are_packed(board.parts, packing.units, packing.owners),
    are_as_drawn(list.parts, board.parts, packing.units)
  require are_usable(list.parts.map(each => each.name), max_length), list.is_in_group(part, group)
  require every each in board.parts { each.drawn.scope != :global }
  require every name: Text {
    every number: Text {
      list.has_pin(name, number, source) or list.mentions(name, number) == 0
    }
  }

  claim any pin in board.pins {
    is_among(pin, group.pins, list.parts, packing) and board.parts.get(pin.part)?.path == part.path
  }

  usable_names_differ(list.parts, max_length)
  if group.pins.first_where(each => each.part == part.name) is some(listed)
      and list.parts.find(part) is some(owner) {
    prove list.mentions(listed.part, listed.pin) >= 1
    part_has_its_units_pins(list.parts, board, packing, source, owner, listed.pin)
  }
}

proof fn groups_have_one_path(
  list: Netlist,
  board: Board,
  packing: Packing,
  source: Drawing,
  max_length: Int,
) {
  require lists_each_pin_once(board.pins, board.parts, source),
    packages.are_packed(board.parts, packing.units, packing.owners),
    are_as_drawn(list.parts, board.parts, packing.units)
  require are_usable(list.parts.map(each => each.name), max_length)
  require every each in board.parts { each.drawn.scope != :global }
  require every name: Text {
    every number: Text {
      list.has_pin(name, number, source) or list.mentions(name, number) == 0
    }
  }

  require every group in list.groups { is_one_net(group.pins, list.parts, board, packing) }
  require packing.keeps_copies_apart(board)
  claim list.keeps_copies_apart()

  prove every group in list.groups {
    every a in list.parts {
      every b in list.parts {
        if list.is_in_group(a, group) and list.is_in_group(b, group) { a.path == b.path }
      }
    }
  } by {
    member_is_on_the_board(list, board, packing, source, max_length, group, a)
    member_is_on_the_board(list, board, packing, source, max_length, group, b)
  }
}
