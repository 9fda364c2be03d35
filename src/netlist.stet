// The flat list that the layout tool gets: parts, groups of connected pins, and what to check.

part proofs/netlist

import ./board { Board, has_a_mark, lists_each_pin_once }
import ./board_warnings { has_warning }
import ./copies { Copies }
import ./drawing { Drawing }
import ./entries { Group, Part, Rename, UnconnectedPin }
import ./findings { Warning, WarningKind }
import ./listed_parts { are_as_drawn }
import ./listed_pins { have_own_names, is_among, is_one_net, listed_as }
import ./names { MaxLength }
import ./naming { are_usable }
import ./packages { Packing }
import ./warning_order { follows_the_sheets }

pub data Netlist {
  parts: List<Part>,
  groups: List<Group>,
  unconnected: List<UnconnectedPin>,
  renamed: List<Rename>,
  warnings: List<Warning>,
}

spec fn Netlist.mentions(self, part: Text, number: Text) -> Int {
  listed_pins.mentions(@groups, @unconnected, part, number)
}

spec fn Netlist.has_pin(self, part: Text, number: Text, source: Drawing) -> Bool {
  any each in @parts { each.name == part and each.has_pin(number, source) }
}

spec fn Netlist.lists_as_open(self, pin: board.Pin, packing: Packing) -> Bool {
  any each in @unconnected {
    each.no_connect == true and is_among(pin, [each.as_pin()], @parts, packing)
  }
}

spec fn Netlist.warns_of(self, kind: WarningKind, pin: board.Pin, packing: Packing) -> Bool {
  has_warning(@warnings, kind, pin, @parts, packing)
}

spec fn Netlist.is_in_group(self, part: Part, group: Group) -> Bool {
  @parts.has(part) and @groups.has(group) and any pin in group.pins { pin.part == part.name }
}

spec fn Netlist.keeps_copies_apart(self) -> Bool {
  every group in @groups {
    every a in @parts {
      every b in @parts {
        if @is_in_group(a, group) and @is_in_group(b, group) { a.path == b.path }
      }
    }
  }
}

pub fn Netlist.of(source: Drawing, max_length: MaxLength) -> Netlist {
  // The parts are the board's, as they were drawn, and a package is one part.
  claim if succeeds {
    Board.of(source) returns board
      and Packing.of(board, source) returns packing
      and packages.are_packed(board.parts, packing.units, packing.owners)
      and are_as_drawn(result.parts, board.parts, packing.units)
  }

  // Every pin of every part is in exactly one group or is listed as unconnected, and nothing else
  // is.
  claim if succeeds {
    every part: Text {
      every number: Text {
        result.mentions(part, number) == if result.has_pin(part, number, source) { 1 } else { 0 }
      }
    }
  }

  // A group is a whole net of two pins or more, and an unconnected pin has its net to itself.
  claim if succeeds {
    Board.of(source) returns board
      and Packing.of(board, source) returns packing
      and listed_pins.are_the_nets(result.groups, result.unconnected, result.parts, board, packing)
  }

  // An unconnected pin is listed as open on purpose just if a mark is on its tip, on any gate.
  claim if succeeds {
    Copies.of(source) returns all
      and Board.of(source) returns board
      and Packing.of(board, source) returns packing
      and every each in result.unconnected {
        is_marked = any pin in board.pins {
          is_among(pin, [each.as_pin()], result.parts, packing)
            and has_a_mark(pin, board.parts, all.instances, source)
        }

        if is_marked { each.no_connect == true } else { each.no_connect is none }
      }
  }

  // A marked pin is listed as open on purpose, or reported as connected.
  claim if succeeds {
    Copies.of(source) returns all
      and Board.of(source) returns board
      and Packing.of(board, source) returns packing
      and every pin in board.pins {
        if has_a_mark(pin, board.parts, all.instances, source) {
          result.lists_as_open(pin, packing) or result.warns_of(:connected_no_connect, pin, packing)
        }
      }
  }

  // A mark that misses is never dropped in silence.
  claim if succeeds {
    Copies.of(source) returns all
      and board.reports_each_miss(result.warnings, all.instances, source)
  }

  // The harm that scopes are there to prevent, from the drawing to the list. Whatever local labels
  // and gates say and wherever they are, they alone never put the parts of two copies in one group.
  claim if succeeds
      and drawing.has_only_local_labels(source)
      and drawing.has_only_local_gates(source) {
    result.keeps_copies_apart()
  }

  // Shortening never merges two groups, or two parts.
  claim if succeeds {
    are_usable(result.groups.map(group => group.name), max_length)
  }

  claim if succeeds { are_usable(result.parts.map(part => part.name), max_length) }

  // A name that was drawn never goes to something else.
  claim if succeeds { naming.have_no_false_reference(result.parts, max_length) }
  claim if succeeds { naming.have_no_false_label(result.groups, max_length) }

  claim if succeeds {
    naming.reports_each_change(result.renamed, result.parts, result.groups)
  }

  // It has the sheets' warnings. The rest are of the kinds that follow them, and none is given
  // twice.
  claim if succeeds {
    Board.of(source) returns board
      and (every warning in board.warnings { result.warnings.has(warning) })
      and every warning in result.warnings {
        board.warnings.has(warning) or follows_the_sheets(warning)
      }
  }

  claim if succeeds { findings.has_no_repeats(result.warnings) }

  // Each pin that's between two circuits has its warning.
  claim if succeeds {
    Board.of(source) returns board
      and Packing.of(board, source) returns packing
      and every pin in board.pins {
        if packages.is_between_circuits(pin, board, packing.owners) {
          result.warns_of(:joined_by_pin, pin, packing)
        }
      }
  }

  board = Board.of(source)
  packing = Packing.of(board, source)
  parts = naming.name_parts(listed_parts.unnamed_parts(board.parts, packing.units), max_length)
  proof usable_names_differ(parts, max_length)

  marked = listed_pins.marked_pins(board.pins, parts, packing)
  (unnamed, unconnected) = listed_pins.group_pins(board, packing, parts, marked)
  groups = naming.name_groups(unnamed, max_length)
  renamed = naming.renames(parts, groups)
  warnings = board_warnings.all_warnings(source, board, packing, parts, groups, marked)
  list = Netlist { parts, groups, unconnected, renamed, warnings }

  proof pins_are_listed(list, board, packing, source, max_length)
  list
}

// The harm that a shared pin can do. If two circuits are separate while each gate is a part of its
// own, and are one in the list, then a warning names a pin that's on the first of them.
pub proof fn circuits_are_never_joined_in_silence(
  source: Drawing,
  max_length: MaxLength,
  one: Size,
  other: Size,
) {
  claim if Netlist.of(source, max_length) returns list
      and Board.of(source) returns board
      and Packing.of(board, source) returns packing {
    if packing.joins_circuits(one, other, board) {
      any pin in board.pins {
        pin.net == one and list.warns_of(:joined_by_pin, pin, packing)
      }
    }
  }

  if Board.of(source) returns board and Packing.of(board, source) returns packing {
    if packing.joins_circuits(one, other, board) {
      packages.joined_circuits_have_a_pin_between(board, source, packing, one, other)
    }
  }
}
