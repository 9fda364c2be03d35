// Invariants and lemmas for the claims of `Packing.of`.

part of packages

spec fn only_gates_repeat(board: Board, owners: [Size]) -> Bool {
  owners.size == board.parts.size
    and (every pin in board.pins { pin.part < owners.size })
    and every j, later in board.pins {
      every earlier in board.pins[..j] {
        if are_one_pin(earlier, later, owners) {
          board.parts[earlier.part].drawn.package is not none
            and board.parts[later.part].drawn.package is not none
        }
      }
    }
}

// Equal numbers stand for one pin, and each is a position of that pin.
spec fn are_firsts(firsts: [Size], pins: [board.Pin], owners: [Size]) -> Bool {
  firsts.size == pins.size
    and (every at, first in firsts { first <= at and firsts[first] == first })
    and every j, b in pins {
      every i, a in pins { (firsts[i] == firsts[j]) == are_one_pin(a, b, owners) }
    }
}

spec fn has_company_at(at: Int, board: Board, firsts: [Size]) -> Bool {
  pin = board.pins.get(at) else return false
  (any label in board.labels { label.net == pin.net })
    or any i, other in board.pins { other.net == pin.net and firsts.get(i) != firsts.get(at) }
}

spec fn lists_joining_pins(joining: [Size], board: Board, firsts: [Size]) -> Bool {
  firsts.size == board.pins.size and every i, a in board.pins {
    every j, b in board.pins {
      if firsts[i] == firsts[j]
          and a.net != b.net
          and has_company_at(i, board, firsts)
          and has_company_at(j, board, firsts) {
        joining.has(firsts[i])
      }
    }
  }
}

proof fn joining_pins_are_found(board: Board, owners: [Size], firsts: [Size], joining: [Size]) {
  require are_firsts(firsts, board.pins, owners), lists_joining_pins(joining, board, firsts)
  claim every pin in board.pins {
    if is_between_circuits(pin, board, owners) { has_among(joining, pin, board, owners) }
  }
}

pub spec fn Packing.keeps_copies_apart(self, board: Board) -> Bool {
  every a in board.pins {
    every b in board.pins {
      if @nets.get(a.net) == @nets.get(b.net) {
        board.parts.get(a.part)?.path == board.parts.get(b.part)?.path
      }
    }
  }
}

// A local package is within one copy, so each copy's nets are an island.
pub proof fn local_gates_keep_copies_apart(board: Board, source: Drawing, packing: Packing) {
  require lists_each_pin_once(board.pins, board.parts, source)
  require every pin in board.pins { pin.net < board.net_limit }
  require Packing.of(board, source) returns made and identical(made, packing)
  require keeps_copies_apart(board.pins, board.parts)
  require every part in board.parts { part.drawn.scope != :global }
  claim packing.keeps_copies_apart(board)

  prove every a in board.pins {
    every b in board.pins {
      if packing.nets.get(a.net) == packing.nets.get(b.net) {
        board.parts[a.part].path == board.parts[b.part].path
      }
    }
  } by {
    path = board.parts[a.part].path
    side = nets_where(board, pin => board.parts.get(pin.part)?.path == path)
    prove every pin in board.pins { side.has(pin.net) == (board.parts[pin.part].path == path) }
    prove is_island(side, board, packing.owners)
  }
}

spec fn nets_where(board: Board, is_wanted: fn(board.Pin) -> Bool) -> SpecSet<Int> {
  claim every net: Int {
    result.has(net) == any pin in board.pins { pin.net == net and is_wanted(pin) }
  }

  SpecSet.of(board.pins.filter(pin => is_wanted(pin)).map(pin => Int(pin.net)))
}

// If no pin on a circuit is between circuits, then its pins' other nets have nothing else on them.
// With those, it's an island that has no other circuit.
pub proof fn joined_circuits_have_a_pin_between(
  board: Board,
  source: Drawing,
  packing: Packing,
  one: Size,
  other: Size,
) {
  require lists_each_pin_once(board.pins, board.parts, source)
  require every pin in board.pins { pin.net < board.net_limit }
  require Packing.of(board, source) returns made and identical(made, packing)
  require packing.joins_circuits(one, other, board)
  claim any pin in board.pins {
    pin.net == one and is_between_circuits(pin, board, packing.owners)
  }

  owners = packing.owners
  if every pin in board.pins {
    pin.net != one or not is_between_circuits(pin, board, owners)
  } {
    side = nets_where(board, pin => is_on(pin, one, board, owners)).with_key(one)

    // Both nets are circuits, so each pin on them has company.
    prove every pin in board.pins {
      if pin.net == one or pin.net == other { has_company(pin, board, owners) }
    }

    prove every pin in board.pins {
      if pin.net != one and is_on(pin, one, board, owners) { not has_company(pin, board, owners) }
    }

    prove every pin in board.pins { side.has(pin.net) == is_on(pin, one, board, owners) }
    prove is_island(side, board, owners)

    // So the two nets can't have become one, which rules this case out.
    prove side.has(one) and not side.has(other)
  }
}

// Some gate has this pin on the net.
spec fn is_on(pin: board.Pin, net: Size, board: Board, owners: [Size]) -> Bool {
  any each in board.pins { each.net == net and are_one_pin(each, pin, owners) }
}
