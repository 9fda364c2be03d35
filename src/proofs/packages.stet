// Invariants and lemmas for the claims of `Packing.of`.

part of packages

spec fn only_gates_repeat(whole: Board, owners: [Size]) -> Bool {
  owners.size == whole.parts.size
    and (every pin in whole.pins { pin.part < owners.size })
    and every j, later in whole.pins {
      every earlier in whole.pins[..j] {
        if are_one_pin(earlier, later, owners) {
          whole.parts[earlier.part].drawn.package is not none
            and whole.parts[later.part].drawn.package is not none
        }
      }
    }
}

proof fn plain_parts_repeat_no_pin(
  whole: Board,
  source: Drawing,
  pieces: [List<Size>],
  owners: [Size],
) {
  require board.lists_each_pin_once(whole.pins, whole.parts, source)
  require are_packed(whole.parts, pieces, owners)
  claim only_gates_repeat(whole, owners)
}

// Equal numbers stand for one pin, and each is a position of that pin.
spec fn are_firsts(firsts: [Size], pins: [board.Pin], owners: [Size]) -> Bool {
  firsts.size == pins.size
    and (every at, first in firsts { first <= at and firsts[first] == first })
    and every j, b in pins {
      every i, a in pins { (firsts[i] == firsts[j]) == are_one_pin(a, b, owners) }
    }
}

spec fn has_company_at(at: Int, whole: Board, firsts: [Size]) -> Bool {
  pin = whole.pins.get(at) else return false
  (any label in whole.labels { label.net == pin.net })
    or any i, other in whole.pins { other.net == pin.net and firsts.get(i) != firsts.get(at) }
}

spec fn lists_joining_pins(joining: [Size], whole: Board, firsts: [Size]) -> Bool {
  firsts.size == whole.pins.size and every i, a in whole.pins {
    every j, b in whole.pins {
      if firsts[i] == firsts[j]
          and a.net != b.net
          and has_company_at(i, whole, firsts)
          and has_company_at(j, whole, firsts) {
        joining.has(firsts[i])
      }
    }
  }
}

proof fn joining_pins_are_found(whole: Board, owners: [Size], firsts: [Size], joining: [Size]) {
  require are_firsts(firsts, whole.pins, owners), lists_joining_pins(joining, whole, firsts)
  claim every pin in whole.pins {
    if is_between_circuits(pin, whole, owners) { has_among(joining, pin, whole, owners) }
  }
}

pub spec fn Packing.keeps_copies_apart(self, whole: Board) -> Bool {
  every a in whole.pins {
    every b in whole.pins {
      if @nets.get(a.net) == @nets.get(b.net) {
        whole.parts.get(a.part)?.path == whole.parts.get(b.part)?.path
      }
    }
  }
}

// A local package is within one copy, so each copy's nets are an island.
pub proof fn local_gates_keep_copies_apart(whole: Board, source: Drawing, packing: Packing) {
  require board.lists_each_pin_once(whole.pins, whole.parts, source)
  require every pin in whole.pins { pin.net < whole.net_limit }
  require Packing.of(whole, source) returns made and identical(made, packing)
  require board.keeps_copies_apart(whole.pins, whole.parts)
  require every part in whole.parts { part.drawn.scope != :global }
  claim packing.keeps_copies_apart(whole)

  prove every a in whole.pins {
    every b in whole.pins {
      if packing.nets.get(a.net) == packing.nets.get(b.net) {
        whole.parts[a.part].path == whole.parts[b.part].path
      }
    }
  } by {
    path = whole.parts[a.part].path
    side = nets_where(whole, pin => whole.parts.get(pin.part)?.path == path)
    prove every pin in whole.pins { side.has(pin.net) == (whole.parts[pin.part].path == path) }
    prove is_island(side, whole, packing.owners)
  }
}

spec fn nets_where(whole: Board, is_wanted: fn(board.Pin) -> Bool) -> SpecSet<Int> {
  claim every net: Int {
    result.has(net) == any pin in whole.pins { pin.net == net and is_wanted(pin) }
  }

  SpecSet.of(whole.pins.filter(pin => is_wanted(pin)).map(pin => Int(pin.net)))
}

// If no pin on a circuit is between circuits, then its pins' other nets have nothing else on them.
// With those, it's an island that has no other circuit.
pub proof fn joined_circuits_have_a_pin_between(
  whole: Board,
  source: Drawing,
  packing: Packing,
  one: Size,
  other: Size,
) {
  require board.lists_each_pin_once(whole.pins, whole.parts, source)
  require every pin in whole.pins { pin.net < whole.net_limit }
  require Packing.of(whole, source) returns made and identical(made, packing)
  require packing.joins_circuits(one, other, whole)
  claim any pin in whole.pins {
    pin.net == one and is_between_circuits(pin, whole, packing.owners)
  }

  owners = packing.owners
  if every pin in whole.pins {
    pin.net != one or not is_between_circuits(pin, whole, owners)
  } {
    side = nets_where(whole, pin => is_on(pin, one, whole, owners)).with_key(one)

    // Both nets are circuits, so each pin on them has company.
    prove every pin in whole.pins {
      if pin.net == one or pin.net == other { has_company(pin, whole, owners) }
    }

    prove every pin in whole.pins {
      if pin.net != one and is_on(pin, one, whole, owners) { not has_company(pin, whole, owners) }
    }

    prove every pin in whole.pins { side.has(pin.net) == is_on(pin, one, whole, owners) }
    prove is_island(side, whole, owners)

    // So the two nets can't have become one, which rules this case out.
    prove side.has(one) and not side.has(other)
  }
}

// Some gate has this pin on the net.
spec fn is_on(pin: board.Pin, net: Size, whole: Board, owners: [Size]) -> Bool {
  any each in whole.pins { each.net == net and are_one_pin(each, pin, owners) }
}
