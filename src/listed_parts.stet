// Makes the list's entry for each plain part and each package. They get their names later.

import ./board
import ./entries { Gate, Part }
import ./names { Name }
import ./packages

pub spec fn are_as_drawn(parts: [Part], drawn: [board.Part], units: [List<Size>]) -> Bool {
  parts.size == units.size and every at, part in parts { is_made_of(part, drawn, units[at]) }
}

spec fn is_made_of(part: Part, drawn: [board.Part], units: [Size]) -> Bool {
  if units.is_empty() or any at in units { at >= drawn.size } { return false }

  first = drawn[units[0]]
  if first.drawn.package is none {
    return part.path == first.path
      and part.reference == first.key
      and part.symbol == first.drawn.symbol
      and part.gates is none
      and (part.value, part.footprint) == (first.drawn.value, first.drawn.footprint)
  }

  (if first.drawn.scope == :global { part.path is none } else { part.path == first.path })
    and first.drawn.package == part.reference
    and part.symbol is none
    and is_agreed(part.value, units.map(at => drawn[at].drawn.value))
    and is_agreed(part.footprint, units.map(at => drawn[at].drawn.footprint))
    and part.gates is some(gates)
    and gates.size == units.size
    and every at, gate in gates {
      each = drawn[units[at]]
      gate.name == each.key and gate.path == each.path and gate.symbol == each.drawn.symbol
    }
}

// One of the gates gives this, and the others give the same or nothing.
spec fn is_agreed(listed: Text?, given: [Text?]) -> Bool {
  given.has(listed) and every each in given { each is none or each == listed }
}

// `units` has the positions in `drawn` of each part's units.
pub fn unnamed_parts(drawn: [board.Part], units: [List<Size>]) -> List<Part> {
  proved require every each in units {
    each.size > 0 and every at in each { at < drawn.size }
  }

  claim if succeeds { are_as_drawn(result, drawn, units) }

  units.map(each => unnamed_part(drawn, each))
}

fn unnamed_part(drawn: [board.Part], units: [Size]) -> Part {
  proved require units.size > 0, every at in units { at < drawn.size }
  claim if succeeds { is_made_of(result, drawn, units) }

  first = drawn[units[0]]
  if first.drawn.package is some(package) {
    return unnamed_package(package, units.map(at => drawn[at]))
  }

  Part {
    name: "",
    path: first.path,
    reference: first.key,
    symbol: first.drawn.symbol,
    gates: none,
    value: first.drawn.value,
    footprint: first.drawn.footprint,
  }
}

fn unnamed_package(reference: Name, gates: [board.Part]) -> Part {
  (value, footprint) = packages.value_and_footprint(reference, gates)
  Part {
    name: "",
    path: packages.package_path(gates[0]),
    reference,
    symbol: none,
    gates: gates.map(gate => Gate { name: gate.key, path: gate.path, symbol: gate.drawn.symbol }),
    value,
    footprint,
  }
}
