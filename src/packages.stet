// Puts the gates of each package together. The board has them as if each were a separate part.

import ./board { Board }
import ./drawing { Drawing, Sheet }
import ./findings { Problem }
import ./links { Link }
import ./names { Name }

// Says which of the board's parts, pins and nets are really one. A part's pieces are the gates of a
// package, or a plain part by itself.
pub data Packing {
  pieces: List<List<Size>>,  // for each part, positions in Board.parts
  owners: List<Size>,  // for each of Board.parts, a position in `pieces`
  pins: List<Size>,  // for each pin, its first position in Board.pins
  nets: List<Size>,  // for each of the board's nets, a number that joined ones have in common
  joining_pins: List<Size>,  // those of `pins` that join separate circuits
}

// Refuses a sheet whose gates are wrong whatever the other sheets have.
pub fn check_gates(name: Str, sheet: Sheet, copy_count: Int) {
  var scopes = Map<Name, drawing.GateScope>()
  for key, part in sheet.parts {
    if part.package is none and part.scope is not none {
      fail Problem.scope_without_package(name, key)
    }

    if copy_count > 0 and part.package is some(package) {
      scope = part.scope else :local
      if scope == :global and copy_count > 1 { fail Problem.global_gate_copied(name, package) }

      is_plain_part = sheet.parts.get(package) is some(other) and other.package is none
      if is_plain_part or scopes.get_or_insert(package, scope) != scope {
        fail Problem.reference_reused(name, package)
      }
    }
  }
}

pub spec fn are_one_package(a: board.Part, b: board.Part) -> Bool {
  a.drawn.package is not none
    and a.drawn.package == b.drawn.package
    and (a.drawn.scope == :global) == (b.drawn.scope == :global)
    and (a.drawn.scope == :global or a.path == b.path)
}

// Each drawn part is a piece of just one part, along with the other gates of its package and
// nothing else. Pieces stay in order, and a part is at its first piece's place.
pub spec fn are_packed(drawn: [board.Part], pieces: [List<Size>], owners: [Size]) -> Bool {
  owners.size == drawn.size
    and (every at, owner in owners { owner < pieces.size and pieces[owner].has(at) })
    and (every owner, each in pieces {
      each.size > 0 and every j, at in each {
        owners.get(at) == owner and every i in 0..j { each[i] < at }
      }
    })
    and (every j, later in drawn {
      every i in 0..j { (owners[i] == owners[j]) == are_one_package(drawn[i], later) }
    })
    and every j, later in pieces {
      every i in 0..j { pieces[i][0] < later[0] }
    }
}

pub fn Packing.of(whole: Board, source: Drawing) -> Packing {
  claim if succeeds { are_packed(whole.parts, result.pieces, result.owners) }

  (pieces, owners) = pack_parts(whole.parts)
  firsts = first_positions(whole, owners)
  check_shared(whole, firsts, source)

  var pins = List<Size>(), joins = List<Link>()
  for at, first in firsts {
    if first == at {
      pins.push(at)
    } else {
      joins.push(Link { a: whole.pins[first].net, b: whole.pins[at].net })
    }
  }

  nets = links.roots(whole.net_limit, joins)
  joining_pins = if joins.is_empty() { [] } else { pins_between_circuits(whole, firsts) }
  Packing { pieces, owners, pins, nets, joining_pins }
}

// The copy that a gate's package belongs to. A global one belongs to none.
pub fn package_path(gate: board.Part) -> Text? {
  if gate.drawn.scope == :global { none } else { gate.path }
}

fn pack_parts(drawn: [board.Part]) -> (List<List<Size>>, List<Size>) {
  claim are_packed(drawn, result.0, result.1)

  var pieces = List<List<Size>>(), owners = List<Size>(), packages = Map<(Text?, Name), Size>()
  for at, part in drawn {
    owner = if part.drawn.package is some(package) {
      packages.get_or_insert((package_path(part), package), pieces.size)
    } else {
      pieces.size
    }

    if owner == pieces.size { pieces.push([at]) } else { pieces[owner].push(at) }
    owners.push(owner)
  }

  (pieces, owners)
}

// For each of the board's pins, the position where its package first shows that number.
fn first_positions(whole: Board, owners: [Size]) -> List<Size> {
  var firsts = List<Size>(), seen = Map<(Size, Text), Size>()
  for at, pin in whole.pins {
    is_on_gate = whole.parts[pin.part].drawn.package is not none
    firsts.push(
      if is_on_gate { seen.get_or_insert((owners[pin.part], pin.number), at) } else { at }
    )
  }

  firsts
}

// A number that's on two gates and isn't shared on both is usually one gate drawn twice.
fn check_shared(whole: Board, firsts: [Size], source: Drawing) {
  shared = Map.of_pairs(source.symbols.map((name, symbol) => {
    (name, Set.of(symbol.shared + symbol.hidden.keys()))
  }))

  for at, first in firsts {
    if first == at { continue }

    for position in [at, first] {
      pin = whole.pins[position]
      gate = whole.parts[pin.part]
      if not shared[gate.drawn.symbol].has(pin.number) {
        package = gate.drawn.package else panic("a plain part shows each of its pins once")
        fail Problem.unshared_pin(package, gate.path, gate.reference, pin.number)
      }
    }
  }
}

// A net is a circuit if it has a label or two pins. A pin that's on it twice counts once.
fn pins_between_circuits(whole: Board, firsts: [Size]) -> List<Size> {
  shown = List.filled_by(firsts.size, at => (firsts[at], whole.pins[at].net))
  var circuits = keys_with_several_values(shown.map(((pin, net)) => (net, pin)))
  for label in whole.labels { circuits.add(label.net) }

  keys_with_several_values(shown.filter(((_, net)) => circuits.has(net))).into_list()
}

fn keys_with_several_values(pairs: [(Size, Size)]) -> Set<Size> {
  var seen = Map<Size, Size>(), keys = Set<Size>()
  for (key, value) in pairs {
    if seen.get_or_insert(key, value) != value { keys.add(key) }
  }

  keys
}
