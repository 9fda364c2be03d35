// Lemmas that carry the claims on the board and its groups over to the names that are written.

part of netlist

spec fn are_distinct(pins: [Pin]) -> Bool {
  every j, pin in pins {
    every i in 0..j { pins[i] != pin }
  }
}

spec fn are_named_after(pins: [Pin], whole: Board, packing: Packing, parts: [Part]) -> Bool {
  pins.size == whole.pins.size and every at, pin in whole.pins {
    packing.owners.get(pin.part) is some(owner)
      and owner < parts.size
      and pins[at].part == parts[owner].name
      and pins[at].pin == pin.number
  }
}

// No two parts share a name, so no two pins are written alike.
proof fn pins_have_own_names(
  list: Netlist,
  whole: Board,
  packing: Packing,
  source: Drawing,
  max_length: Int,
  pins: [Pin],
) {
  require board.lists_each_pin_once(whole.pins, whole.parts, source),
    packages.are_packed(whole.parts, packing.pieces, packing.owners),
    are_as_drawn(list.parts, whole.parts, packing.pieces)
  require are_usable(list.parts.map(part => part.name), max_length),
    are_named_after(pins, whole, packing, list.parts)
  claim are_distinct(pins)
  claim every part: Text {
    every number: Text {
      list.has_pin(part, number, source)
        == any pin in pins { pin.part == part and pin.pin == number }
    }
  }
}

proof fn each_pin_is_written_once(
  list: Netlist,
  grouping: Grouping,
  pins: [Pin],
  nets: [Size],
  part: Text,
  number: Text,
) {
  require are_distinct(pins), pins.size == nets.size, groups.is_grouping_of(grouping, nets)
  require list.groups.size == grouping.groups.size,
    list.unconnected.size == grouping.unconnected.size
  require every at, members in grouping.groups {
    list.groups[at].pins == members.map(pin => pins[pin])
  }

  require every at, pin in grouping.unconnected {
    list.unconnected[at].part == pins[pin].part and list.unconnected[at].pin == pins[pin].pin
  }

  claim list.mentions(part, number)
    == if any pin in pins { pin.part == part and pin.pin == number } { 1 } else { 0 }

  wanted = pins.find_where(pin => pin.part == part and pin.pin == number) else -1

  prove list.groups.sum(group => group.pins.count(each => each.part == part and each.pin == number))
    == groups.mentions(grouping.groups, wanted)
}

proof fn net_is_written(
  listed: [Pin],
  members: [Size],
  pins: [Pin],
  parts: [Part],
  whole: Board,
  packing: Packing,
) {
  require are_distinct(pins),
    are_named_after(pins, whole, packing, parts),
    members.size > 0,
    members[0] < pins.size
  require groups.is_whole_net(members, whole.pins.map(pin => pin.net), whole.pins[members[0]].net)
  require listed == members.map(pin => pins[pin])
  claim is_one_net(listed, parts, whole, packing)
}

proof fn member_is_on_the_board(
  list: Netlist,
  whole: Board,
  packing: Packing,
  source: Drawing,
  max_length: Int,
  group: Group,
  part: Part,
) {
  require board.lists_each_pin_once(whole.pins, whole.parts, source),
    packages.are_packed(whole.parts, packing.pieces, packing.owners),
    are_as_drawn(list.parts, whole.parts, packing.pieces)
  require are_usable(list.parts.map(each => each.name), max_length), list.is_in_group(part, group)
  require every name: Text {
    every number: Text {
      list.has_pin(name, number, source) or list.mentions(name, number) == 0
    }
  }

  claim any pin in whole.pins {
    is_among(pin, group.pins, list.parts, packing) and whole.parts.get(pin.part)?.path == part.path
  }

  pins =
    whole.pins.map(pin => Pin { part: list.parts[packing.owners[pin.part]].name, pin: pin.number })
  pins_have_own_names(list, whole, packing, source, max_length, pins)
  prove every j, each in list.parts {
    every i in 0..j { list.parts[i].name != each.name }
  }

  if group.pins.first_where(each => each.part == part.name) is some(listed) {
    prove list.mentions(listed.part, listed.pin) >= 1
  }
}
