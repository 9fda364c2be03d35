// Pins that have no tip, and are on a global label.

import server/scenarios
import ./comparisons { expect_as_modeled }
import ./drawing
import ./helpers { as_json, expect_list, listed, summary }
import ./netlist { Netlist }
import ./random_drawings { random_drawing }

const oscillator = `
  {"top": "main",
   "symbols": {"OSC": {"pins": {"3": [1, 0]}, "hidden": {"4": "VCC", "2": "GND"}}},
   "sheets": {
     "main": {
       "parts": {"X1": {"symbol": "OSC", "at": [0, 0]}},
       "labels": [{"text": "VCC", "at": [1, 0]}],
       "junctions": [[0, 0]],
       "subsheets": {"a": {"sheet": "clock"}}},
     "clock": {"parts": {"X2": {"symbol": "OSC", "at": [0, 0]}}}}}
  `

test "a hidden pin is on a global label, and has no tip for a dot to join" {
  list = Netlist.of(drawing.parse(oscillator), 32)
  expect summary(list) == ["GND: X1.2 X2.2", "VCC: X1.4 X2.4"]
  expect as_json(list.warnings) == [
    `{"kind":"stray_dot","sheet":"main","at":[0,0]}`,
    `{"kind":"local_and_global","sheet":"main","name":"VCC"}`,
  ]
}

test "a symbol's hidden pins are listed after its others" {
  list = Netlist.of(drawing.parse(oscillator.replace(`"a": {"sheet": "clock"}`, "")), 32)
  expect list.unconnected.map(pin => "{pin.pin}: {listed(pin.labels)}")
    == ["3: VCC in /", "4: VCC", "2: GND"]
}

test "hidden pins are on global labels, and are listed once for a package" with scenarios {
  _ = expect_list("hidden_pins/once_for_a_package")
}

test "a hidden pin that a power gate wires to something else is reported" with scenarios {
  _ = expect_list("hidden_pins/wired_on_a_power_gate")
}

test "a hidden pin that a gate on another sheet shows connects a local label to the global one"
    with scenarios {
  _ = expect_list("hidden_pins/shown_on_another_sheet")
}

test "hidden pins get the model's connections, labels and warnings" (seed: u64) {
  expect_as_modeled(random_drawing(seed, [:hidden_pins]))
}
