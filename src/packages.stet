// Puts the gates of each package together. The board has them as if each were a separate part.

part proofs/packages

import ./board { Board, keeps_copies_apart, lists_each_pin_once }
import ./drawing { Drawing, Sheet }
import ./findings { Problem }
import ./links { Link }
import ./names { Name }

// Says which of the board's parts, pins and nets are really one. A part's units are the gates of a
// package, or a plain part by itself.
pub data Packing {
  units: List<List<Size>>,  // for each part, positions in Board.parts
  owners: List<Size>,  // for each of Board.parts, a position in `units`
  pins: List<Size>,  // for each pin, its first position in Board.pins
  nets: List<Size>,  // for each of the board's nets, a number that joined ones have in common
  joining_pins: List<Size>,  // those of `pins` that join separate circuits
  is_marked: List<Bool>,  // for each of `pins`, whether it's marked on any of its gates
}

// Refuses a sheet whose gates are wrong whatever the other sheets have.
pub fn check_gates(name: Str, sheet: Sheet, copy_count: Int) {
  var scopes = Map<Name, drawing.GateScope>()
  for key, part in sheet.parts {
    if part.package is none and part.scope is not none {
      fail Problem.scope_without_package(name, key)
    }

    if copy_count > 0 and part.package is some(package) {
      scope = part.scope else :local
      if scope == :global and copy_count > 1 { fail Problem.global_gate_copied(name, package) }

      is_plain_part = sheet.parts.get(package) is some(other) and other.package is none
      if is_plain_part or scopes.get_or_insert(package, scope) != scope {
        fail Problem.reference_reused(name, package)
      }
    }
  }
}

pub spec fn are_one_package(a: board.Part, b: board.Part) -> Bool {
  a.drawn.package is not none
    and a.drawn.package == b.drawn.package
    and (a.drawn.scope == :global) == (b.drawn.scope == :global)
    and (a.drawn.scope == :global or a.path == b.path)
}

// Each drawn part is a unit of just one part, along with the other gates of its package and
// nothing else. Units stay in order, and a part is at its first unit's place.
pub spec fn are_packed(drawn: [board.Part], units: [List<Size>], owners: [Size]) -> Bool {
  owners.size == drawn.size
    and (every at, owner in owners { owner < units.size and units[owner].has(at) })
    and (every owner, each in units {
      each.size > 0 and every j, at in each {
        owners.get(at) == owner and every i in 0..j { each[i] < at }
      }
    })
    and (every j, later in drawn {
      every i in 0..j { (owners[i] == owners[j]) == are_one_package(drawn[i], later) }
    })
    and every j, later in units {
      every i in 0..j { units[i][0] < later[0] }
    }
}

// A number on several gates of a package is one pin.
pub spec fn are_one_pin(a: board.Pin, b: board.Pin, owners: [Size]) -> Bool {
  owners.get(a.part) == owners.get(b.part) and a.number == b.number
}

// Each pin is there once, however many gates show it.
pub spec fn Packing.has_each_pin_once(self, board: Board) -> Bool {
  (every at in @pins { at < board.pins.size })
    and (every j, at in @pins {
      every i in 0..j {
        not are_one_pin(board.pins[@pins[i]], board.pins[at], @owners)
      }
    })
    and every pin in board.pins {
      any at in @pins { are_one_pin(board.pins[at], pin, @owners) }
    }
}

// A shared pin connects whatever is connected to it on any gate.
pub spec fn Packing.joins_shared_pins(self, board: Board) -> Bool {
  @nets.size == board.net_limit and every a in board.pins {
    every b in board.pins {
      if are_one_pin(a, b, @owners) { @nets.get(a.net) == @nets.get(b.net) }
    }
  }
}

pub spec fn Packing.has_the_marks(self, board: Board) -> Bool {
  @is_marked.size == @pins.size and every j, at in @pins {
    board.pins.get(at) is some(first)
      and @is_marked[j]
        == any pin in board.pins { pin.is_marked and are_one_pin(first, pin, @owners) }
  }
}

// No pin is both on one of these nets and on one of the rest.
spec fn is_island(side: SpecSet<Int>, board: Board, owners: [Size]) -> Bool {
  every a in board.pins {
    every b in board.pins {
      if are_one_pin(a, b, owners) { side.has(a.net) == side.has(b.net) }
    }
  }
}

// The pin is on two nets that each have another pin or a label.
pub spec fn is_between_circuits(pin: board.Pin, board: Board, owners: [Size]) -> Bool {
  has_company(pin, board, owners) and any other in board.pins {
    are_one_pin(pin, other, owners) and other.net != pin.net and has_company(other, board, owners)
  }
}

spec fn has_company(pin: board.Pin, board: Board, owners: [Size]) -> Bool {
  (any label in board.labels { label.net == pin.net })
    or any other in board.pins { other.net == pin.net and not are_one_pin(pin, other, owners) }
}

// Two of the board's nets are circuits, and have become one.
pub spec fn Packing.joins_circuits(self, one: Size, other: Size, board: Board) -> Bool {
  one != other
    and is_circuit(one, board, @owners)
    and is_circuit(other, board, @owners)
    and @nets.get(one) is some(net)
    and @nets.get(other) == net
}

spec fn is_circuit(net: Size, board: Board, owners: [Size]) -> Bool {
  (any label in board.labels { label.net == net }) or any a in board.pins {
    any b in board.pins {
      a.net == net and b.net == net and not are_one_pin(a, b, owners)
    }
  }
}

pub spec fn has_among(positions: [Size], pin: board.Pin, board: Board, owners: [Size]) -> Bool {
  any at in positions {
    at < board.pins.size and are_one_pin(board.pins[at], pin, owners)
  }
}

pub fn Packing.of(board: Board, source: Drawing) -> Packing {
  proved require lists_each_pin_once(board.pins, board.parts, source)
  proved require every pin in board.pins { pin.net < board.net_limit }
  claim if succeeds { are_packed(board.parts, result.units, result.owners) }
  claim if succeeds { result.has_each_pin_once(board) }
  claim if succeeds { result.joins_shared_pins(board) }
  claim if succeeds { result.has_the_marks(board) }

  // Nothing but shared pins joins the board's nets.
  claim if succeeds {
    every side: SpecSet<Int> {
      if is_island(side, board, result.owners) {
        every a, net in result.nets {
          every b, other in result.nets {
            if net == other { side.has(a) == side.has(b) }
          }
        }
      }
    }
  }

  claim if succeeds {
    every pin in board.pins {
      if is_between_circuits(pin, board, result.owners) {
        has_among(result.joining_pins, pin, board, result.owners)
      }
    }
  }

  (units, owners) = pack_parts(board.parts)
  firsts = first_positions(board, owners)
  check_shared(board, firsts, source)

  var pins = List<Size>(), joins = List<Link>()
  for at, first in firsts {
    invariant every j, each in pins {
      each < at and firsts[each] == each and every i in 0..j { pins[i] < each }
    }

    invariant every i in 0..at {
      if firsts[i] == i {
        pins.has(i)
      } else {
        any link in joins {
          link.a == board.pins[firsts[i]].net and link.b == board.pins[i].net
        }
      }
    }

    invariant every link in joins {
      any i in 0..at {
        link.a == board.pins[firsts[i]].net and link.b == board.pins[i].net
      }
    }

    if first == at {
      pins.push(at)
    } else {
      joins.push(Link { a: board.pins[first].net, b: board.pins[at].net })
    }
  }

  nets = links.roots(board.net_limit, joins)
  joining_pins = if joins.is_empty() { [] } else { pins_between_circuits(board, firsts) }
  proof joining_pins_are_found(board, owners, firsts, joining_pins)
  marked = marked_firsts(board.pins, firsts)
  Packing { units, owners, pins, nets, joining_pins, is_marked: pins.map(at => marked.has(at)) }
}

// The copy that a gate's package belongs to. A global one belongs to none.
pub fn package_path(gate: board.Part) -> Text? {
  if gate.drawn.scope == :global { none } else { gate.path }
}

// The value and the footprint that any of a package's gates gives. Refuses gates that differ.
pub fn value_and_footprint(package: Name, gates: [board.Part]) -> (Text?, Text?) {
  value = gates.first_where(gate => gate.drawn.value is not none)?.drawn.value
  footprint = gates.first_where(gate => gate.drawn.footprint is not none)?.drawn.footprint
  for gate in gates {
    if gate.drawn.value is not none and gate.drawn.value != value {
      fail Problem.different_values(package, gate.path, gate.key)
    }

    if gate.drawn.footprint is not none and gate.drawn.footprint != footprint {
      fail Problem.different_footprints(package, gate.path, gate.key)
    }
  }

  (value, footprint)
}

fn pack_parts(drawn: [board.Part]) -> (List<List<Size>>, List<Size>) {
  claim are_packed(drawn, result.0, result.1)

  var units = List<List<Size>>(), owners = List<Size>(), packages = Map<(Text?, Name), Size>()
  for at, part in drawn {
    invariant are_packed(drawn[..at], units, owners)
    invariant every i, each in drawn[..at] {
      if each.drawn.package is some(package) {
        packages.get((package_path(each), package)) == owners[i]
      }
    }

    invariant every key, owner in packages {
      owner < units.size
        and drawn[units[owner][0]].drawn.package == key.1
        and package_path(drawn[units[owner][0]]) == key.0
    }

    owner = if part.drawn.package is some(package) {
      packages.get_or_insert((package_path(part), package), units.size)
    } else {
      units.size
    }

    if owner == units.size { units.push([at]) } else { units[owner].push(at) }
    owners.push(owner)
  }

  (units, owners)
}

// For each of the board's pins, the position where its package first shows that number.
fn first_positions(board: Board, owners: [Size]) -> List<Size> {
  proved require only_gates_repeat(board, owners)
  claim are_firsts(result, board.pins, owners)

  var firsts = List<Size>(), seen = Map<(Size, Text), Size>()
  for at, pin in board.pins {
    invariant are_firsts(firsts, board.pins[..at], owners)
    invariant every i, each in board.pins[..at] {
      if board.parts[each.part].drawn.package is not none {
        seen.get((owners[each.part], each.number)) == firsts[i]
      }
    }

    invariant every key, first in seen {
      first < at
        and firsts[first] == first
        and owners[board.pins[first].part] == key.0
        and board.pins[first].number == key.1
    }

    is_on_gate = board.parts[pin.part].drawn.package is not none
    firsts.push(
      if is_on_gate { seen.get_or_insert((owners[pin.part], pin.number), at) } else { at }
    )
  }

  firsts
}

fn marked_firsts(pins: [board.Pin], firsts: [Size]) -> Set<Size> {
  proved require firsts.size == pins.size
  claim every first: Size {
    result.has(first) == any at, pin in pins { pin.is_marked and firsts[at] == first }
  }

  var marked = Set<Size>()
  for at, pin in pins {
    if pin.is_marked { marked.add(firsts[at]) }
  }

  marked
}

// A number that's on two gates and isn't shared on both is usually one gate drawn twice.
fn check_shared(board: Board, firsts: [Size], source: Drawing) {
  shared = Map.of_pairs(source.symbols.map((name, symbol) => {
    (name, Set.of(symbol.shared + symbol.hidden.keys()))
  }))

  for at, first in firsts {
    if first == at { continue }

    for position in [at, first] {
      pin = board.pins[position]
      gate = board.parts[pin.part]
      if not shared[gate.drawn.symbol].has(pin.number) {
        package = gate.drawn.package else panic("a plain part shows each of its pins once")
        fail Problem.unshared_pin(package, gate.path, gate.key, pin.number)
      }
    }
  }
}

// A net is a circuit if it has a label or two pins. A pin that's on it twice counts once.
fn pins_between_circuits(board: Board, firsts: [Size]) -> List<Size> {
  proved require firsts.size == board.pins.size
  claim lists_joining_pins(result, board, firsts)

  shown = List.filled_by(firsts.size, at => (firsts[at], board.pins[at].net))
  var circuits = keys_with_several_values(shown.map(((pin, net)) => (net, pin)))
  for label in board.labels { circuits.add(label.net) }

  keys_with_several_values(shown.filter(((_, net)) => circuits.has(net))).into_list()
}

fn keys_with_several_values(pairs: [(Size, Size)]) -> Set<Size> {
  claim every a in pairs {
    every b in pairs {
      if a.0 == b.0 and a.1 != b.1 { result.has(a.0) }
    }
  }

  var seen = Map<Size, Size>(), keys = Set<Size>()
  for done, (key, value) in pairs {
    invariant every pair in pairs[..done] { seen.get(pair.0) == pair.1 or keys.has(pair.0) }

    if seen.get_or_insert(key, value) != value { keys.add(key) }
  }

  keys
}
