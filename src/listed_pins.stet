// Lists the board's pins under their parts' names.

import ./board
import ./entries { Part, Pin }
import ./packages { Packing }

// For the claims: how one of the board's pins is written in the list.
pub spec fn listed_as(pin: board.Pin, parts: [Part], packing: Packing) -> Pin? {
  owner = packing.owners.get(pin.part) else return none
  part = parts.get(owner) else return none
  Pin { part: part.name, pin: pin.number }
}

pub spec fn is_among(pin: board.Pin, listed: [Pin], parts: [Part], packing: Packing) -> Bool {
  listed_as(pin, parts, packing) is some(written) and listed.has(written)
}

pub fn named_pin(pin: board.Pin, parts: [Part], packing: Packing) -> Pin {
  Pin { part: parts[packing.owners[pin.part]].name, pin: pin.number }
}

// A pin is marked if it's marked on any of its gates.
pub fn marked_pins(pins: [board.Pin], parts: [Part], packing: Packing) -> Set<Pin> {
  claim every written: Pin {
    result.has(written)
      == any pin in pins { pin.is_marked and listed_as(pin, parts, packing) == written }
  }

  Set.of(pins.filter(pin => pin.is_marked).map(pin => named_pin(pin, parts, packing)))
}
