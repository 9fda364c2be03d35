// Lemmas that carry the claims on the board and its groups over to the names that are written.

part of netlist

spec fn are_distinct(pins: [Pin]) -> Bool {
  every j, pin in pins {
    every i in 0..j { pins[i] != pin }
  }
}

spec fn are_named_after(pins: [Pin], board: Board, packing: Packing, parts: [Part]) -> Bool {
  pins.size == packing.pins.size and every j, at in packing.pins {
    board.pins.get(at) is some(pin) and listed_as(pin, parts, packing) == pins[j]
  }
}

spec fn have_own_names(parts: [Part]) -> Bool {
  every j, part in parts {
    every i in 0..j { parts[i].name != part.name }
  }
}

proof fn usable_names_differ(parts: [Part], max_length: Int) {
  require are_usable(parts.map(part => part.name), max_length)
  claim have_own_names(parts)
}

// A listed part has the pins that the board has on any of its units.
proof fn part_has_its_units_pins(
  parts: [Part],
  board: Board,
  packing: Packing,
  source: Drawing,
  owner: Int,
  number: Text,
) {
  require lists_each_pin_once(board.pins, board.parts, source),
    packages.are_packed(board.parts, packing.units, packing.owners),
    are_as_drawn(parts, board.parts, packing.units),
    0 <= owner < parts.size
  claim parts[owner].has_pin(number, source) == any pin in board.pins {
    packing.owners.get(pin.part) == owner and pin.number == number
  }

  prove every at, each in board.parts {
    entries.shows(each.drawn.symbol, number, source)
      == any pin in board.pins { pin.part == at and pin.number == number }
  }
}

// No two parts share a name, so no two pins are written alike.
proof fn pins_have_own_names(
  list: Netlist,
  board: Board,
  packing: Packing,
  source: Drawing,
  pins: [Pin],
) {
  require lists_each_pin_once(board.pins, board.parts, source),
    packages.are_packed(board.parts, packing.units, packing.owners),
    are_as_drawn(list.parts, board.parts, packing.units)
  require have_own_names(list.parts),
    packing.has_each_pin_once(board),
    are_named_after(pins, board, packing, list.parts)
  claim are_distinct(pins)
  claim every part: Text {
    every number: Text {
      list.has_pin(part, number, source)
        == any pin in pins { pin.part == part and pin.pin == number }
    }
  }

  prove every owner, part in list.parts {
    every number: Text {
      part.has_pin(number, source) == any pin in board.pins {
        packing.owners.get(pin.part) == owner and pin.number == number
      }
    }
  } by {
    part_has_its_units_pins(list.parts, board, packing, source, owner, number)
  }
}

proof fn each_pin_is_written_once(
  list: Netlist,
  grouping: Grouping,
  pins: [Pin],
  nets: [Size],
  part: Text,
  number: Text,
) {
  require are_distinct(pins), pins.size == nets.size, groups.is_grouping_of(grouping, nets)
  require list.groups.size == grouping.groups.size,
    list.unconnected.size == grouping.unconnected.size
  require every at, members in grouping.groups {
    list.groups[at].pins == members.map(pin => pins[pin])
  }

  require every at, pin in grouping.unconnected {
    list.unconnected[at].part == pins[pin].part and list.unconnected[at].pin == pins[pin].pin
  }

  claim list.mentions(part, number)
    == if any pin in pins { pin.part == part and pin.pin == number } { 1 } else { 0 }

  wanted = pins.find_where(pin => pin.part == part and pin.pin == number) else -1

  prove list.groups.sum(group => group.pins.count(each => each.part == part and each.pin == number))
    == groups.mentions(grouping.groups, wanted)
}

proof fn net_is_written(
  listed: [Pin],
  members: [Size],
  pins: [Pin],
  nets: [Size],
  parts: [Part],
  board: Board,
  packing: Packing,
) {
  require have_own_names(parts),
    packing.has_each_pin_once(board),
    packing.joins_shared_pins(board),
    are_named_after(pins, board, packing, parts)
  require nets.size == pins.size,
    every j, at in packing.pins { packing.nets.get(board.pins[at].net) == nets[j] }
  require members.size > 0, members[0] < pins.size
  require groups.is_whole_net(members, nets, nets[members[0]])
  require listed == members.map(pin => pins[pin])
  claim is_one_net(listed, parts, board, packing)

  first = board.pins[packing.pins[members[0]]]
  prove every pin in board.pins {
    is_among(pin, listed, parts, packing)
      == (packing.nets.get(pin.net) == packing.nets.get(first.net))
  }
}

proof fn pin_is_written(
  list: Netlist,
  grouping: Grouping,
  pins: [Pin],
  nets: [Size],
  board: Board,
  packing: Packing,
  pin: board.Pin,
) {
  require packing.has_each_pin_once(board), are_named_after(pins, board, packing, list.parts)
  require nets.size == pins.size, groups.is_grouping_of(grouping, nets), board.pins.has(pin)
  require list.groups.size == grouping.groups.size,
    list.unconnected.size == grouping.unconnected.size
  require every at, members in grouping.groups {
    list.groups[at].pins == members.map(each => pins[each])
  }

  require every at, each in grouping.unconnected {
    list.unconnected[at].part == pins[each].part and list.unconnected[at].pin == pins[each].pin
  }

  claim (any group in list.groups { is_among(pin, group.pins, list.parts, packing) })
    or any each in list.unconnected {
      is_among(pin, [Pin { part: each.part, pin: each.pin }], list.parts, packing)
    }

  if packing.pins.find_where(at => packages.are_one_pin(board.pins[at], pin, packing.owners))
      is some(j) {
    prove listed_as(pin, list.parts, packing) == pins[j]
    prove groups.mentions(grouping.groups, j) + grouping.unconnected.count(each => each == j) == 1
    prove grouping.unconnected.has(j) or any members in grouping.groups { members.has(j) }
  }
}

proof fn member_is_on_the_board(
  list: Netlist,
  board: Board,
  packing: Packing,
  source: Drawing,
  max_length: Int,
  group: Group,
  part: Part,
) {
  require lists_each_pin_once(board.pins, board.parts, source),
    packages.are_packed(board.parts, packing.units, packing.owners),
    are_as_drawn(list.parts, board.parts, packing.units)
  require are_usable(list.parts.map(each => each.name), max_length), list.is_in_group(part, group)
  require every each in board.parts { each.drawn.scope != :global }
  require every name: Text {
    every number: Text {
      list.has_pin(name, number, source) or list.mentions(name, number) == 0
    }
  }

  claim any pin in board.pins {
    is_among(pin, group.pins, list.parts, packing) and board.parts.get(pin.part)?.path == part.path
  }

  usable_names_differ(list.parts, max_length)
  if group.pins.first_where(each => each.part == part.name) is some(listed)
      and list.parts.find(part) is some(owner) {
    prove list.mentions(listed.part, listed.pin) >= 1
    part_has_its_units_pins(list.parts, board, packing, source, owner, listed.pin)
  }
}

proof fn groups_have_one_path(
  list: Netlist,
  board: Board,
  packing: Packing,
  source: Drawing,
  max_length: Int,
) {
  require lists_each_pin_once(board.pins, board.parts, source),
    packages.are_packed(board.parts, packing.units, packing.owners),
    are_as_drawn(list.parts, board.parts, packing.units)
  require are_usable(list.parts.map(each => each.name), max_length)
  require every each in board.parts { each.drawn.scope != :global }
  require every name: Text {
    every number: Text {
      list.has_pin(name, number, source) or list.mentions(name, number) == 0
    }
  }

  require every group in list.groups { is_one_net(group.pins, list.parts, board, packing) }
  require packing.keeps_copies_apart(board)
  claim list.keeps_copies_apart()

  prove every group in list.groups {
    every a in list.parts {
      every b in list.parts {
        if list.is_in_group(a, group) and list.is_in_group(b, group) { a.path == b.path }
      }
    }
  } by {
    member_is_on_the_board(list, board, packing, source, max_length, group, a)
    member_is_on_the_board(list, board, packing, source, max_length, group, b)
  }
}
