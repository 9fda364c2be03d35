// The export that the command reads. README.md describes it for those who write one.

import json { Json }
import ./bundles
import ./findings { Problem }
import ./geometry { Point, Rotation }
import ./names { Name }

pub data Drawing { top: Name, symbols: Map<Name, Symbol> = Map(), sheets: Map<Name, Sheet> }
pub Drawing is Json

// Pins are known by their numbers.
pub data Symbol {
  pins: Map<Name, Point>,           // where each tip is, measured from the symbol's origin
  shared: List<Name> = [],          // those of `pins` that other gates may show too
  hidden: Map<Name, Name> = Map(),  // pins with no tip, each with the global label that it's on
}

pub data Sheet {
  parts: Map<Name, Part> = Map(),  // by reference, such as R1, or a gate by any key
  wires: List<Line> = [],
  buses: List<Line> = [],  // lines that carry a bundle
  junctions: List<Point> = [],
  no_connects: List<Point> = [],  // marks on the pins that are left open on purpose
  labels: List<Label> = [],
  subsheets: Map<SubsheetName, Subsheet> = Map(),
}

pub type Line = (Point, Point)

pub data Part {
  symbol: Name,
  at: Point,
  rotation: Rotation = 0,
  mirror: Bool = false,
  value: Text? = none,
  footprint: Text? = none,
  package: Name? = none,     // the reference of the package that it's a gate of
  scope: GateScope? = none,  // local if it's left out
}

pub type GateScope =
  | local   // one part with its package's gates in the same copy of the sheet
  | global  // the same, across all sheets

// The pins' numbers of the symbol with this name. One that isn't defined has none.
pub spec fn pin_numbers(symbols: Map<Name, Symbol>, symbol: Text) -> [Name] {
  if symbols.get(symbol) is some(found) { found.pins.keys() + found.hidden.keys() } else { [] }
}

pub spec fn hide_no_drawn_pin(symbols: Map<Name, Symbol>) -> Bool {
  every _, symbol in symbols {
    every number, _ in symbol.hidden { not symbol.pins.has(number) }
  }
}

// A part on the sheet has a hidden pin with this text.
pub spec fn has_hidden_pin(sheet: Sheet, symbols: Map<Name, Symbol>, text: Text) -> Bool {
  any _, part in sheet.parts {
    symbols.get(part.symbol) is some(symbol) and any _, each in symbol.hidden { each == text }
  }
}

// Where this pin of the part has its tip. A hidden pin has none.
pub spec fn tip_of(part: Part, number: Text, symbols: Map<Name, Symbol>) -> Point? {
  symbol = symbols.get(part.symbol) else return none
  offset = symbol.pins.get(number) else return none
  geometry.place(offset, part.at, part.rotation, part.mirror)
}

// One of the sheet's marks is exactly on the tip of this pin of the part.
pub spec fn is_marked(part: Part, number: Text, sheet: Sheet, symbols: Map<Name, Symbol>) -> Bool {
  tip_of(part, number, symbols) is some(tip) and sheet.no_connects.has(tip)
}

// The point is on no part's pin and no subsheet's pin.
pub spec fn misses(point: Point, sheet: Sheet, symbols: Map<Name, Symbol>) -> Bool {
  (every _, part in sheet.parts {
    every number: Text { tip_of(part, number, symbols) != point }
  })
    and every _, subsheet in sheet.subsheets {
      every _, at in subsheet.pins { at != point }
    }
}

// Each pin of each part is listed once, as its part's position and its number, and nothing else is.
pub spec fn are_the_pins(pins: [(Size, Text)], parts: [Part], symbols: Map<Name, Symbol>) -> Bool {
  (every pin in pins {
    pin.0 < parts.size and pin_numbers(symbols, parts[pin.0].symbol).has(pin.1)
  })
    and (every j, pin in pins {
      every i in 0..j { pins[i] != pin }
    })
    and every at, part in parts {
      every number in pin_numbers(symbols, part.symbol) {
        any pin in pins { pin.0 == at and pin.1 == number }
      }
    }
}

pub data Label { text: Name, at: Point, scope: Scope = :local }

pub type Scope =
  | local   // connects within one copy of the sheet
  | port    // the same, and also to the subsheet's pin on the sheet above
  | global  // connects everywhere

// A hidden pin counts as a global label.
pub spec fn has_only_local_labels(source: Drawing) -> Bool {
  every _, sheet in source.sheets {
    (every label in sheet.labels { label.scope == :local })
      and every text: Text { not has_hidden_pin(sheet, source.symbols, text) }
  }
}

pub spec fn has_only_local_gates(source: Drawing) -> Bool {
  every _, sheet in source.sheets {
    every _, part in sheet.parts { part.scope != :global }
  }
}

// One use of another sheet. Its name becomes a step of the copy's path, such as /left/filter.
// Each pin connects to the port of that name inside.
pub data Subsheet { sheet: Name, pins: Map<Name, Point> = Map() }
pub type SubsheetName = Name where not it.has('/'), "can't have a slash"

// Reading is strict, since a misspelled field or a repeated name would silently lose connections.
pub fn parse(source: [u8]) -> Drawing { json.decode_strict<Drawing>(source) }

// Refuses a symbol that contradicts itself, whether or not a part uses it.
pub fn check_symbols(symbols: Map<Name, Symbol>) {
  claim if succeeds { hide_no_drawn_pin(symbols) }

  for name, symbol in symbols {
    for number in symbol.shared {
      if not symbol.pins.has(number) { fail Problem.unknown_shared_pin(name, number) }
    }

    for number, text in symbol.hidden {
      if symbol.pins.has(number) { fail Problem.hidden_pin_has_tip(name, number) }
      if not bundles.is_ordinary(text) { fail Problem.hidden_bundle(name, number, text) }
    }
  }
}
