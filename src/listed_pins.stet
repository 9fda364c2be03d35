// Lists the board's pins under their parts' names, each in its group or as unconnected.

part proofs/listed_pins

import ./board { Board }
import ./entries { Group, Label, Part, Pin, UnconnectedPin }
import ./groups { Grouping }
import ./packages { Packing }

pub data Listing {
  groups: List<Group>,  // They have no names yet.
  unconnected: List<UnconnectedPin>,
  connected_marks: List<Pin>,  // the marked pins that are in groups
}

// For the claims: how one of the board's pins is written in the list.
pub spec fn listed_as(pin: board.Pin, parts: [Part], packing: Packing) -> Pin? {
  owner = packing.owners.get(pin.part) else return none
  part = parts.get(owner) else return none
  Pin { part: part.name, pin: pin.number }
}

pub spec fn is_among(pin: board.Pin, listed: [Pin], parts: [Part], packing: Packing) -> Bool {
  listed_as(pin, parts, packing) is some(written) and listed.has(written)
}

// These are all the pins of one net, once shared pins have joined the board's, and no others.
pub spec fn is_one_net(listed: [Pin], parts: [Part], board: Board, packing: Packing) -> Bool {
  any first in board.pins {
    every pin in board.pins {
      is_among(pin, listed, parts, packing)
        == (packing.nets.get(pin.net) == packing.nets.get(first.net))
    }
  }
}

// A group is a whole net of two pins or more, and an unconnected pin has its net to itself.
pub spec fn are_the_nets(
  grouped: [Group],
  unconnected: [UnconnectedPin],
  parts: [Part],
  board: Board,
  packing: Packing,
) -> Bool {
  (every group in grouped {
    group.pins.size >= 2 and is_one_net(group.pins, parts, board, packing)
  }) and every each in unconnected { is_one_net([each.as_pin()], parts, board, packing) }
}

// How often a pin is listed, in a group or as unconnected.
pub spec fn mentions(
  grouped: [Group],
  unconnected: [UnconnectedPin],
  part: Text,
  number: Text,
) -> Int {
  grouped.sum(group => group.pins.count(each => each.part == part and each.pin == number))
    + unconnected.count(each => each.part == part and each.pin == number)
}

// Each of the board's pins is listed once, and nothing else is.
pub spec fn are_listed_once(
  grouped: [Group],
  unconnected: [UnconnectedPin],
  parts: [Part],
  board: Board,
  packing: Packing,
) -> Bool {
  every part: Text {
    every number: Text {
      is_on_the_board = any pin in board.pins {
        listed_as(pin, parts, packing) == Pin { part, pin: number }
      }

      mentions(grouped, unconnected, part, number) == if is_on_the_board { 1 } else { 0 }
    }
  }
}

spec fn is_marked(written: Pin, parts: [Part], board: Board, packing: Packing) -> Bool {
  any pin in board.pins { pin.is_marked and listed_as(pin, parts, packing) == written }
}

// An unconnected pin is open on purpose just if it's marked, and a marked one in a group is noted.
pub spec fn follow_the_marks(
  grouped: [Group],
  unconnected: [UnconnectedPin],
  connected_marks: [Pin],
  parts: [Part],
  board: Board,
  packing: Packing,
) -> Bool {
  (every each in unconnected {
    if is_marked(each.as_pin(), parts, board, packing) {
      each.no_connect == true
    } else {
      each.no_connect is none
    }
  })
    and every group in grouped {
      every pin in group.pins {
        if is_marked(pin, parts, board, packing) { connected_marks.has(pin) }
      }
    }
}

pub spec fn have_own_names(parts: [Part]) -> Bool {
  every j, part in parts {
    every i in 0..j { parts[i].name != part.name }
  }
}

pub fn Listing.of(board: Board, packing: Packing, parts: [Part]) -> Listing {
  proved require have_own_names(parts), packing.has_the_marks(board)
  proved require packing.has_each_pin_once(board), packing.joins_shared_pins(board)
  claim are_listed_once(result.groups, result.unconnected, parts, board, packing)
  claim are_the_nets(result.groups, result.unconnected, parts, board, packing)
  claim follow_the_marks(
    result.groups, result.unconnected, result.connected_marks, parts, board, packing,
  )

  pins = packing.pins.map(at => named_pin(board.pins[at], parts, packing))
  nets = packing.pins.map(at => packing.nets[board.pins[at].net])
  labels = board.labels.group_by(label => packing.nets[label.net])
  grouping = groups_in_order(nets, labels)
  grouped = grouping.groups.map(members => {
    Group {
      name: "",
      labels: labels_on(nets[members[0]], labels),
      pins: members.map(at => pins[at]),
    }
  })

  unconnected = grouping.unconnected.map(at => {
    UnconnectedPin {
      part: pins[at].part,
      pin: pins[at].pin,
      labels: labels_on(nets[at], labels),
      no_connect: if packing.is_marked[at] { true } else { none },
    }
  })

  connected_marks = marked_in_groups(grouping, pins, packing.is_marked)

  proof marks_are_written(pins, parts, board, packing)
  proof grouping_is_written(grouped, unconnected, grouping, pins, nets, parts, board, packing)
  Listing { groups: grouped, unconnected, connected_marks }
}

// The groups follow their best labels' order, with the unlabeled ones last.
fn groups_in_order(nets: [Size], labels: Map<Size, List<board.Label>>) -> Grouping {
  claim groups.is_grouping_of(result, nets)

  var grouping = groups.group_pins(nets)
  grouping.groups.sort_by(members => labels.position(nets[members[0]]) else labels.size)
  grouping
}

fn marked_in_groups(grouping: Grouping, pins: [Pin], marked: [Bool]) -> List<Pin> {
  claim every members in grouping.groups {
    every at in members {
      if marked.get(at) == true { pins.get(at) is some(pin) and result.has(pin) }
    }
  }

  var found = List<Pin>()
  for members in grouping.groups {
    for at in members {
      if marked[at] { found.push(pins[at]) }
    }
  }

  found
}

fn labels_on(net: Size, by_net: Map<Size, List<board.Label>>) -> List<Label> {
  labels = by_net.get(net) else return []
  labels.map(label => Label { text: label.text, path: label.path })
}

pub fn named_pin(pin: board.Pin, parts: [Part], packing: Packing) -> Pin {
  Pin { part: parts[packing.owners[pin.part]].name, pin: pin.number }
}
