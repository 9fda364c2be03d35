// What the tests share: ways to make a small drawing, and to read its list.

import json
import ./drawing { Drawing }
import ./findings { Warning }
import ./names { MaxLength }
import ./netlist { Label, Netlist }

// R has pin 1 to the left of its origin, and pin 2 to the right.
const resistor = `"R": {"pins": {"1": [-1, 0], "2": [1, 0]}}`

// Reads a drawing whose top sheet is "main".
pub fn with_sheets(sheets: Str, symbols: Str = resistor) -> Drawing {
  drawing.parse(`{"top": "main", "symbols": {` + symbols + `}, "sheets": {` + sheets + "}}")
}

pub fn convert(sheets: Str, max_length: MaxLength = 32, symbols: Str = resistor) -> Netlist {
  Netlist.of(with_sheets(sheets, symbols), max_length)
}

// Each group as its name and pins, such as "VCC: R1.1 R2.1".
pub fn summary(list: Netlist) -> List<Text> {
  list.groups.map(group => {
    "{group.name}: {group.pins.map(pin => "{pin.part}.{pin.pin}").join(" ")}"
  })
}

// Labels as a text, such as "OUT in /amp, VCC".
pub fn listed(labels: [Label]) -> Text {
  labels
    .map(label => if label.path is some(path) { "{label.text} in {path}" } else { "{label.text}" })
    .join(", ")
}

// Warnings or renames, as standard error has them.
pub fn messages<T: Shown>(entries: [T]) -> List<Text> { entries.map(entry => "{entry}") }

// Warnings as the list has them.
pub fn as_json(warnings: [Warning]) -> List<Text> { warnings.map(warning => json.encode(warning)) }
