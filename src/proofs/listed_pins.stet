// Lemmas that carry the claims on the grouping over to the names that are written.

part of listed_pins

spec fn are_distinct(pins: [Pin]) -> Bool {
  every j, pin in pins {
    every i in 0..j { pins[i] != pin }
  }
}

spec fn are_named_after(pins: [Pin], board: Board, packing: Packing, parts: [Part]) -> Bool {
  pins.size == packing.pins.size and every j, at in packing.pins {
    board.pins.get(at) is some(pin) and listed_as(pin, parts, packing) == pins[j]
  }
}

// The entries have the pins that the grouping has the positions of.
spec fn are_written_from(
  grouped: [Group],
  unconnected: [UnconnectedPin],
  grouping: Grouping,
  pins: [Pin],
) -> Bool {
  grouped.size == grouping.groups.size
    and unconnected.size == grouping.unconnected.size
    and (every at, members in grouping.groups { grouped[at].pins == members.map(pin => pins[pin]) })
    and every at, pin in grouping.unconnected { unconnected[at].as_pin() == pins[pin] }
}

proof fn grouping_is_written(
  grouped: [Group],
  unconnected: [UnconnectedPin],
  grouping: Grouping,
  pins: [Pin],
  nets: [Size],
  parts: [Part],
  board: Board,
  packing: Packing,
) {
  require have_own_names(parts),
    packing.has_each_pin_once(board),
    packing.joins_shared_pins(board),
    are_named_after(pins, board, packing, parts)
  require nets.size == pins.size,
    every j, at in packing.pins { packing.nets.get(board.pins[at].net) == nets[j] }
  require groups.is_grouping_of(grouping, nets),
    are_written_from(grouped, unconnected, grouping, pins)
  claim are_listed_once(grouped, unconnected, parts, board, packing)
  claim are_the_nets(grouped, unconnected, parts, board, packing)

  pins_have_own_names(pins, parts, board, packing)
  prove every part: Text {
    every number: Text {
      mentions(grouped, unconnected, part, number)
        == if pins.has(Pin { part, pin: number }) { 1 } else { 0 }
    }
  } by {
    each_pin_is_written_once(grouped, unconnected, grouping, pins, nets, part, number)
  }

  prove every at, group in grouped { is_one_net(group.pins, parts, board, packing) } by {
    net_is_written(group.pins, grouping.groups[at], pins, nets, parts, board, packing)
  }

  prove every at, each in unconnected { is_one_net([each.as_pin()], parts, board, packing) } by {
    net_is_written([each.as_pin()], [grouping.unconnected[at]], pins, nets, parts, board, packing)
  }
}

// No two parts share a name, so no two pins are written alike.
proof fn pins_have_own_names(pins: [Pin], parts: [Part], board: Board, packing: Packing) {
  require have_own_names(parts),
    packing.has_each_pin_once(board),
    are_named_after(pins, board, packing, parts)
  claim are_distinct(pins)
  claim every written: Pin {
    pins.has(written) == any pin in board.pins { listed_as(pin, parts, packing) == written }
  }
}

proof fn each_pin_is_written_once(
  grouped: [Group],
  unconnected: [UnconnectedPin],
  grouping: Grouping,
  pins: [Pin],
  nets: [Size],
  part: Text,
  number: Text,
) {
  require are_distinct(pins), pins.size == nets.size, groups.is_grouping_of(grouping, nets)
  require are_written_from(grouped, unconnected, grouping, pins)
  claim mentions(grouped, unconnected, part, number)
    == if pins.has(Pin { part, pin: number }) { 1 } else { 0 }

  wanted = pins.find_where(pin => pin.part == part and pin.pin == number) else -1

  prove grouped.sum(group => group.pins.count(each => each.part == part and each.pin == number))
    == groups.mentions(grouping.groups, wanted)
}

proof fn net_is_written(
  listed: [Pin],
  members: [Size],
  pins: [Pin],
  nets: [Size],
  parts: [Part],
  board: Board,
  packing: Packing,
) {
  require have_own_names(parts),
    packing.has_each_pin_once(board),
    packing.joins_shared_pins(board),
    are_named_after(pins, board, packing, parts)
  require nets.size == pins.size,
    every j, at in packing.pins { packing.nets.get(board.pins[at].net) == nets[j] }
  require members.size > 0, members[0] < pins.size
  require groups.is_whole_net(members, nets, nets[members[0]])
  require listed == members.map(pin => pins[pin])
  claim is_one_net(listed, parts, board, packing)

  first = board.pins[packing.pins[members[0]]]
  prove every pin in board.pins {
    is_among(pin, listed, parts, packing)
      == (packing.nets.get(pin.net) == packing.nets.get(first.net))
  }
}

proof fn marks_are_written(pins: [Pin], parts: [Part], board: Board, packing: Packing) {
  require have_own_names(parts),
    packing.has_the_marks(board),
    are_named_after(pins, board, packing, parts)
  claim every j, written in pins {
    packing.is_marked[j] == is_marked(written, parts, board, packing)
  }
}
