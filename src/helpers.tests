// What the tests share: ways to make a small drawing, to read its list, and to run the command.

import json
import server/scenarios { CommandResult, run_command }
import ./drawing { Drawing }
import ./entries { Label }
import ./findings { Warning }
import ./main
import ./names { MaxLength }
import ./netlist { Netlist }

// R has pin 1 to the left of its origin, and pin 2 to the right.
const resistor = `"R": {"pins": {"1": [-1, 0], "2": [1, 0]}}`

// Reads a drawing whose top sheet is "main".
pub fn with_sheets(sheets: Str, symbols: Str = resistor) -> Drawing {
  drawing.parse(`{"top": "main", "symbols": {` + symbols + `}, "sheets": {` + sheets + "}}")
}

pub fn convert(sheets: Str, max_length: MaxLength = 32, symbols: Str = resistor) -> Netlist {
  Netlist.of(with_sheets(sheets, symbols), max_length)
}

// Two copies of a sheet with a dangling wire, one of another sheet, and a sheet that's unused.
pub const stereo = `
  "main": {
    "parts": {"R1": {"symbol": "R", "at": [0, 0]}},
    "subsheets": {"left": {"sheet": "amp"}, "right": {"sheet": "amp"}, "dc": {"sheet": "power"}}},
  "amp": {
    "parts": {"R1": {"symbol": "R", "at": [0, 0]}, "R2": {"symbol": "R", "at": [2, 0]}},
    "wires": [[[3, 0], [5, 0]]]},
  "power": {"parts": {"R9": {"symbol": "R", "at": [0, 0]}}},
  "spare": {"parts": {"R9": {"symbol": "R", "at": [0, 0]}}}
  `

// Each group as its name and pins, such as "VCC: R1.1 R2.1".
pub fn summary(list: Netlist) -> List<Text> {
  list.groups.map(group => {
    "{group.name}: {group.pins.map(pin => "{pin.part}.{pin.pin}").join(" ")}"
  })
}

// Labels as a text, such as "OUT in /amp, VCC".
pub fn listed(labels: [Label]) -> Text {
  labels
    .map(label => if label.path is some(path) { "{label.text} in {path}" } else { "{label.text}" })
    .join(", ")
}

// Warnings or renames, as standard error has them.
pub fn messages<T: Shown>(entries: [T]) -> List<Text> { entries.map(entry => "{entry}") }

// Warnings as the list has them.
pub fn as_json(warnings: [Warning]) -> List<Text> { warnings.map(warning => json.encode(warning)) }

// Runs the real main on a simulated machine, with this drawing as its standard input.
pub fn run_on(source: [u8], options: Str = "") -> CommandResult {
  var result = CommandResult {}
  scenarios.run(main.main, autostart: false, () => {
    result = run_command("- {options}", input: source)
  })

  result
}

// How a run ends that writes no list.
pub fn stopped(exit_code: u8, message: Str) -> CommandResult {
  CommandResult { exit_code, stderr: "flatnet: {message}\n" }
}

const cases = embed "../cases/"

fn case_file(name: Str) -> Text {
  (_, contents) = cases.first_where(file => file.0 == name) else panic("cases/ has no such file")
  contents.utf8_lossy()
}

// Runs the command on cases/NAME.json, and expects the very text of cases/NAME.list.json. Returns
// what it wrote to standard error.
pub fn expect_list(name: Str, options: Str = "") -> Text {
  result = run_on(case_file("{name}.json"), options)
  expect result.exit_code == 0
  expect result.stdout == case_file("{name}.list.json")
  result.stderr
}
