// The entries of the list's sections, with the fields that they have in its JSON.

import json { Json }
import ./drawing { Drawing }
import ./names { Name }

// `reference` is what the drawing calls the part, and `path` is the copy of the sheet that it's on.
// A package has `gates` in place of a `symbol`, and a global one has no path.
pub data Part is Json {
  name: Text,
  path: Text?,
  reference: Name,
  symbol: Text?,
  gates: List<Gate>?,
  value: Text?,
  footprint: Text?,
}

pub data Gate { name: Text, path: Text, symbol: Text }

// The first label is the one that the group is named after.
pub data Group is Json { name: Text, labels: List<Label>, pins: List<Pin> }
pub data Pin is Json { part: Text, pin: Text }

pub data UnconnectedPin is Json {
  part: Text,
  pin: Text,
  labels: List<Label>,
  no_connect: Bool? = none,  // true if it's left open on purpose, and otherwise left out
}

pub spec fn UnconnectedPin.as_pin(self) -> Pin { Pin { part: @part, pin: @pin } }

// A global label has no path, here or in a Rename.
pub data Label { text: Name, path: Text? }
pub data Rename is Json { kind: NameKind, path: Text?, from: Text, to: Text }
pub type NameKind = part | group

pub Rename is Shown {
  fn text(self) -> LogLine {
    path = @path else return "renamed {@kind.name} {@from} to {@to}"
    "renamed {@kind.name} {@from} in {path} to {@to}"
  }
}

pub spec fn Part.has_pin(self, number: Text, source: Drawing) -> Bool {
  (@symbol is some(symbol) and shows(symbol, number, source))
    or (@gates is some(gates) and any gate in gates { shows(gate.symbol, number, source) })
}

pub spec fn shows(symbol: Text, number: Text, source: Drawing) -> Bool {
  any drawn in drawing.pin_numbers(source.symbols, symbol) { drawn == number }
}
