// The labels that a group lists, and their order, which decides the one that it's named after.

import server/scenarios
import ./comparisons { Written, expect_labels }
import ./entries { Label, UnconnectedPin }
import ./helpers { convert, expect_list, listed, messages, summary }
import ./model { Model }
import ./random_drawings { random_drawing }

const labeled = `
  "main": {
    "parts": {"R1": {"symbol": "R", "at": [0, 0]}, "R2": {"symbol": "R", "at": [2, 0]}},
    "labels": [
      {"text": "VCC", "at": [1, 0]},
      {"text": "Z_AUDIO", "at": [-1, 0]},
      {"text": "SPARE", "at": [3, 0]}],
    "subsheets": {"a": {"sheet": "amp", "pins": {"IN": [-1, 0]}}, "b": {"sheet": "amp"}}},
  "amp": {
    "parts": {"R3": {"symbol": "R", "at": [0, 0]}, "R4": {"symbol": "R", "at": [2, 0]}},
    "labels": [
      {"text": "IN", "at": [-1, 0], "scope": "port"},
      {"text": "FB", "at": [1, 0]},
      {"text": "A", "at": [3, 0]},
      {"text": "VCC", "at": [3, 0], "scope": "global"}]}
  `

test "a group is named after a global label, or else the one nearest the top" {
  list = convert(labeled)
  expect summary(list) == [
    "VCC: R4_a.2 R4_b.2",
    "VCC_2: R1.2 R2.1",
    "Z_AUDIO: R1.1 R3_a.1",
    "FB_a: R3_a.2 R4_a.1",
    "FB_b: R3_b.2 R4_b.1",
  ]
  expect list.groups[2].labels
    == [Label { text: "Z_AUDIO", path: "/" }, Label { text: "IN", path: "/a" }]
  expect messages(list.renamed)[4..] == [
    "renamed group VCC in / to VCC_2",
    "renamed group FB in /a to FB_a",
    "renamed group FB in /b to FB_b",
  ]
}

test "a pin that's alone on its label is unconnected, and the label is kept" {
  expect convert(labeled).unconnected == [
    UnconnectedPin { part: "R2", pin: "2", labels: [Label { text: "SPARE", path: "/" }] },
    UnconnectedPin { part: "R3_b", pin: "1", labels: [Label { text: "IN", path: "/b" }] },
  ]
}

test "labels equally far from the top go by text, whichever subsheet is listed first" {
  amp = `"amp": {"sheet": "amp", "pins": {"OUT": [0, 0]}}`
  adc = `"adc": {"sheet": "adc", "pins": {"AIN": [5, 0]}}`
  sheets = `
    "main": {"wires": [[[0, 0], [5, 0]]], "subsheets": {BOTH}},
    "amp": {
      "parts": {"R1": {"symbol": "R", "at": [0, 0]}},
      "labels": [{"text": "OUT", "at": [1, 0], "scope": "port"}]},
    "adc": {
      "parts": {"R2": {"symbol": "R", "at": [0, 0]}},
      "labels": [{"text": "AIN", "at": [-1, 0], "scope": "port"}]}
    `
  list = convert(sheets.replace("BOTH", "{amp}, {adc}"))
  expect summary(list) == ["AIN: R1.2 R2.1"]
  expect listed(list.groups[0].labels) == "AIN in /adc, OUT in /amp"
  expect summary(convert(sheets.replace("BOTH", "{adc}, {amp}"))) == ["AIN: R2.1 R1.2"]
}

test "labels of one text go by path, while parts and pins stay in the export's order" {
  list = convert(`
    "main": {
      "wires": [[[0, 0], [5, 0]]],
      "subsheets": {
        "right": {"sheet": "load", "pins": {"~EN": [5, 0]}},
        "left": {"sheet": "load", "pins": {"~EN": [0, 0]}}}},
    "load": {
      "parts": {"R1": {"symbol": "R", "at": [0, 0]}},
      "labels": [{"text": "~EN", "at": [-1, 0], "scope": "port"}]}
    `)
  expect summary(list) == ["_EN: R1_right.1 R1_left.1"]
  expect listed(list.groups[0].labels) == "~EN in /left, ~EN in /right"
  expect messages(list.renamed) == [
    "renamed part R1 in /right to R1_right",
    "renamed part R1 in /left to R1_left",
    `renamed group "~EN" in /left to _EN`,
  ]
}

test "an unconnected pin's labels go by steps from the top, and then by text" {
  list = convert(`
    "main": {
      "wires": [[[0, 0], [5, 0]]],
      "subsheets": {
        "a": {"sheet": "outer", "pins": {"Z": [0, 0]}},
        "b": {"sheet": "spare", "pins": {"M": [5, 0]}}}},
    "outer": {
      "labels": [{"text": "Z", "at": [0, 0], "scope": "port"}],
      "subsheets": {"in": {"sheet": "inner", "pins": {"A": [0, 0]}}}},
    "spare": {
      "wires": [[[0, 0], [1, 0]]],
      "labels": [{"text": "M", "at": [0, 0], "scope": "port"}, {"text": "m", "at": [1, 0]}]},
    "inner": {
      "parts": {"R1": {"symbol": "R", "at": [0, 0]}},
      "labels": [{"text": "A", "at": [-1, 0], "scope": "port"}]}
    `)
  expect list.unconnected.map(pin => listed(pin.labels))
    == ["M in /b, Z in /a, m in /b, A in /a/in", ""]
}

test "a bundle that a subsheet's pin reverses shows only in the groups' labels" with scenarios {
  _ = expect_list("labels/bundle_reversed_by_a_pin")
}

// On random drawings

test "labels and groups are listed in the model's order" (seed: u64) {
  source = random_drawing(seed)
  expect_labels(Written.of(source, 16), Model.of(source))
}
