// What the claims of `Netlist.of` mean, in their order there.

part of netlist

// The parts are the board's, as they were drawn, and a package is one part.
spec fn Netlist.has_the_drawn_parts(self, source: Drawing) -> Bool {
  Board.of(source) returns board
    and Packing.of(board, source) returns packing
    and packages.are_packed(board.parts, packing.units, packing.owners)
    and are_as_drawn(@parts, board.parts, packing.units)
}

// Every pin of every part is in exactly one group or is listed as unconnected, and nothing else is.
spec fn Netlist.has_each_pin_once(self, source: Drawing) -> Bool {
  every part: Text {
    every number: Text {
      @mentions(part, number) == if @has_pin(part, number, source) { 1 } else { 0 }
    }
  }
}

spec fn Netlist.mentions(self, part: Text, number: Text) -> Int {
  listed_pins.mentions(@groups, @unconnected, part, number)
}

spec fn Netlist.has_pin(self, part: Text, number: Text, source: Drawing) -> Bool {
  any each in @parts { each.name == part and each.has_pin(number, source) }
}

// Connected pins are in one group with no others, and an unconnected pin is connected to none.
spec fn Netlist.has_a_group_for_each_net(self, source: Drawing) -> Bool {
  Board.of(source) returns board
    and Packing.of(board, source) returns packing
    and listed_pins.are_the_nets(@groups, @unconnected, @parts, board, packing)
}

// No group has the parts of two copies.
spec fn Netlist.keeps_copies_apart(self) -> Bool {
  every group in @groups {
    every a in @parts {
      every b in @parts {
        if @is_in_group(a, group) and @is_in_group(b, group) { a.path == b.path }
      }
    }
  }
}

spec fn Netlist.is_in_group(self, part: Part, group: Group) -> Bool {
  @parts.has(part) and @groups.has(group) and any pin in group.pins { pin.part == part.name }
}

// An unconnected pin is listed as open on purpose just if a mark is on its tip, on any gate.
spec fn Netlist.opens_just_the_marked_pins(self, source: Drawing) -> Bool {
  Copies.of(source) returns all
    and Board.of(source) returns board
    and Packing.of(board, source) returns packing
    and every each in @unconnected {
      is_marked = any pin in board.pins {
        is_among(pin, [each.as_pin()], @parts, packing)
          and has_a_mark(pin, board.parts, all.instances, source)
      }

      if is_marked { each.no_connect == true } else { each.no_connect is none }
    }
}

// A marked pin is listed as open on purpose, or reported as connected.
spec fn Netlist.accounts_for_each_marked_pin(self, source: Drawing) -> Bool {
  Copies.of(source) returns all
    and Board.of(source) returns board
    and Packing.of(board, source) returns packing
    and every pin in board.pins {
      if has_a_mark(pin, board.parts, all.instances, source) {
        @lists_as_open(pin, packing) or @warns_of(:connected_no_connect, pin, packing)
      }
    }
}

spec fn Netlist.lists_as_open(self, pin: board.Pin, packing: Packing) -> Bool {
  any each in @unconnected {
    each.no_connect == true and is_among(pin, [each.as_pin()], @parts, packing)
  }
}

spec fn Netlist.warns_of(self, kind: WarningKind, pin: board.Pin, packing: Packing) -> Bool {
  has_warning(@warnings, kind, pin, @parts, packing)
}

// A mark that misses is never dropped in silence.
spec fn Netlist.reports_each_miss(self, source: Drawing) -> Bool {
  Copies.of(source) returns all and board.reports_each_miss(@warnings, all.instances, source)
}

// It has the sheets' warnings, and makes up no others for them.
spec fn Netlist.has_the_sheets_warnings(self, source: Drawing) -> Bool {
  Board.of(source) returns board
    and (every warning in board.warnings { @warnings.has(warning) })
    and every warning in @warnings { board_warnings.is_accounted_for(warning, board) }
}

// Each pin that's between two circuits has its warning.
spec fn Netlist.reports_each_joining_pin(self, source: Drawing) -> Bool {
  Board.of(source) returns board
    and Packing.of(board, source) returns packing
    and every pin in board.pins {
      if packages.is_between_circuits(pin, board, packing.owners) {
        @warns_of(:joined_by_pin, pin, packing)
      }
    }
}

// The harm that a shared pin can do. If two circuits are separate while each gate is a part of its
// own, and are one in the list, then a warning names a pin that's on the first of them.
pub proof fn circuits_are_never_joined_in_silence(
  source: Drawing,
  max_length: MaxLength,
  one: Size,
  other: Size,
) {
  claim if Netlist.of(source, max_length) returns list
      and Board.of(source) returns board
      and Packing.of(board, source) returns packing {
    if packing.joins_circuits(one, other, board) {
      any pin in board.pins {
        pin.net == one and list.warns_of(:joined_by_pin, pin, packing)
      }
    }
  }

  if Board.of(source) returns board and Packing.of(board, source) returns packing {
    if packing.joins_circuits(one, other, board) {
      packages.joined_circuits_have_a_pin_between(board, source, packing, one, other)
    }
  }
}
