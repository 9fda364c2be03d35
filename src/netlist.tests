import ./helpers { as_json, convert, listed, messages, summary }

const stereo = `
  "main": {
    "parts": {"R1": {"symbol": "R", "at": [0, 0]}},
    "subsheets": {"left": {"sheet": "amp"}, "right": {"sheet": "amp"}, "dc": {"sheet": "power"}}},
  "amp": {
    "parts": {"R1": {"symbol": "R", "at": [0, 0]}, "R2": {"symbol": "R", "at": [2, 0]}},
    "wires": [[[3, 0], [5, 0]]]},
  "power": {"parts": {"R9": {"symbol": "R", "at": [0, 0]}}},
  "spare": {"parts": {"R9": {"symbol": "R", "at": [0, 0]}}}
  `

test "each copy has its own parts and groups, and only repeated parts are renamed" {
  list = convert(stereo)
  expect list.parts.map(part => part.name)
    == ["R1", "R1_left", "R2_left", "R1_right", "R2_right", "R9"]
  expect summary(list)
    == ["N_R1_left_2: R1_left.2 R2_left.1", "N_R1_right_2: R1_right.2 R2_right.1"]
  expect list.unconnected.size == 8
  expect messages(list.renamed) == [
    "renamed part R1 in /left to R1_left",
    "renamed part R2 in /left to R2_left",
    "renamed part R1 in /right to R1_right",
    "renamed part R2 in /right to R2_right",
  ]
}

test "shortened names stay apart" {
  expect summary(convert(stereo, 3)) == ["N_R: R1_.2 R2_.1", "N_2: R_2.2 R_3.1"]
}

test "a sheet's warnings are given once, and an unused sheet is reported" {
  expect messages(convert(stereo).warnings) == [
    "sheet amp at [5, 0]: a wire's end touches nothing",
    "sheet spare: nothing uses this sheet, so its parts are left out",
  ]
}

const labeled = `
  "main": {
    "parts": {"R1": {"symbol": "R", "at": [0, 0]}, "R2": {"symbol": "R", "at": [2, 0]}},
    "labels": [
      {"text": "VCC", "at": [1, 0]},
      {"text": "Z_AUDIO", "at": [-1, 0]},
      {"text": "SPARE", "at": [3, 0]}],
    "subsheets": {"a": {"sheet": "amp", "pins": {"IN": [-1, 0]}}, "b": {"sheet": "amp"}}},
  "amp": {
    "parts": {"R3": {"symbol": "R", "at": [0, 0]}, "R4": {"symbol": "R", "at": [2, 0]}},
    "labels": [
      {"text": "IN", "at": [-1, 0], "scope": "port"},
      {"text": "FB", "at": [1, 0]},
      {"text": "A", "at": [3, 0]},
      {"text": "VCC", "at": [3, 0], "scope": "global"}]}
  `

test "a group is named after a global label, or else the one nearest the top" {
  list = convert(labeled)
  expect summary(list) == [
    "VCC: R4_a.2 R4_b.2",
    "VCC_2: R1.2 R2.1",
    "Z_AUDIO: R1.1 R3_a.1",
    "FB_a: R3_a.2 R4_a.1",
    "FB_b: R3_b.2 R4_b.1",
  ]
  expect list.groups[2].labels
    == [Label { text: "Z_AUDIO", path: "/" }, Label { text: "IN", path: "/a" }]
  expect messages(list.renamed)[4..] == [
    "renamed group VCC in / to VCC_2",
    "renamed group FB in /a to FB_a",
    "renamed group FB in /b to FB_b",
  ]
}

test "a pin that's alone on its label is unconnected, and the label is kept" {
  expect convert(labeled).unconnected == [
    UnconnectedPin { part: "R2", pin: "2", labels: [Label { text: "SPARE", path: "/" }] },
    UnconnectedPin { part: "R3_b", pin: "1", labels: [Label { text: "IN", path: "/b" }] },
  ]
}

test "labels equally far from the top go by text, whichever subsheet is listed first" {
  amp = `"amp": {"sheet": "amp", "pins": {"OUT": [0, 0]}}`
  adc = `"adc": {"sheet": "adc", "pins": {"AIN": [5, 0]}}`
  sheets = `
    "main": {"wires": [[[0, 0], [5, 0]]], "subsheets": {BOTH}},
    "amp": {
      "parts": {"R1": {"symbol": "R", "at": [0, 0]}},
      "labels": [{"text": "OUT", "at": [1, 0], "scope": "port"}]},
    "adc": {
      "parts": {"R2": {"symbol": "R", "at": [0, 0]}},
      "labels": [{"text": "AIN", "at": [-1, 0], "scope": "port"}]}
    `
  list = convert(sheets.replace("BOTH", "{amp}, {adc}"))
  expect summary(list) == ["AIN: R1.2 R2.1"]
  expect listed(list.groups[0].labels) == "AIN in /adc, OUT in /amp"
  expect summary(convert(sheets.replace("BOTH", "{adc}, {amp}"))) == ["AIN: R2.1 R1.2"]
}

test "labels of one text go by path, while parts and pins stay in the export's order" {
  list = convert(`
    "main": {
      "wires": [[[0, 0], [5, 0]]],
      "subsheets": {
        "right": {"sheet": "load", "pins": {"~EN": [5, 0]}},
        "left": {"sheet": "load", "pins": {"~EN": [0, 0]}}}},
    "load": {
      "parts": {"R1": {"symbol": "R", "at": [0, 0]}},
      "labels": [{"text": "~EN", "at": [-1, 0], "scope": "port"}]}
    `)
  expect summary(list) == ["_EN: R1_right.1 R1_left.1"]
  expect listed(list.groups[0].labels) == "~EN in /left, ~EN in /right"
  expect messages(list.renamed) == [
    "renamed part R1 in /right to R1_right",
    "renamed part R1 in /left to R1_left",
    `renamed group "~EN" in /left to _EN`,
  ]
}

test "groups follow their first labels, and the earlier gets a name that both want" {
  sheets = `
    "main": {"subsheets": {"b": {"sheet": "ch"}, "a": {"sheet": "ch"}}},
    "ch": {
      "parts": {"R1": {"symbol": "R", "at": [0, 0]}, "R2": {"symbol": "R", "at": [0, 2]}},
      "wires": [[[-1, 0], [-1, 2]], [[1, 0], [1, 2]]],
      "labels": [{"text": "SENSE", "at": [1, 1]}, {"text": "FB", "at": [-1, 1]}]}
    `
  expect summary(convert(sheets, 5)) == [
    "FB_a: R1_a.1 R2_a.1",
    "FB_b: R1_b.1 R2_b.1",
    "SENSE: R1_a.2 R2_a.2",
    "SEN_2: R1_b.2 R2_b.2",
  ]
}

test "an unconnected pin's labels go by steps from the top, and then by text" {
  list = convert(`
    "main": {
      "wires": [[[0, 0], [5, 0]]],
      "subsheets": {
        "a": {"sheet": "outer", "pins": {"Z": [0, 0]}},
        "b": {"sheet": "spare", "pins": {"M": [5, 0]}}}},
    "outer": {
      "labels": [{"text": "Z", "at": [0, 0], "scope": "port"}],
      "subsheets": {"in": {"sheet": "inner", "pins": {"A": [0, 0]}}}},
    "spare": {
      "wires": [[[0, 0], [1, 0]]],
      "labels": [{"text": "M", "at": [0, 0], "scope": "port"}, {"text": "m", "at": [1, 0]}]},
    "inner": {
      "parts": {"R1": {"symbol": "R", "at": [0, 0]}},
      "labels": [{"text": "A", "at": [-1, 0], "scope": "port"}]}
    `)
  expect list.unconnected.map(pin => listed(pin.labels))
    == ["M in /b, Z in /a, m in /b, A in /a/in", ""]
}

test "a wire that bends just where it crosses another isn't joined to it" {
  list = convert(`
    "main": {
      "parts": {
        "R1": {"symbol": "R", "at": [-6, 0]}, "R2": {"symbol": "R", "at": [6, 0]},
        "R3": {"symbol": "R", "at": [-1, 5]}, "R4": {"symbol": "R", "at": [6, -5]}},
      "wires": [[[-5, 0], [5, 0]], [[0, 5], [0, 0]], [[0, 0], [5, -5]]]}
    `)
  expect summary(list) == ["N_R1_2: R1.2 R2.1", "N_R3_2: R3.2 R4.1"]
  expect list.warnings.map(warning => (warning.kind, warning.at?.x, warning.at?.y))
    == [(:doubtful_crossing, 0, 0)]
}

test "taps that reach one point of a bus from its two sides are one wire, and are reported" {
  list = convert(`
    "main": {
      "parts": {"R1": {"symbol": "R", "at": [-4, 0]}, "R2": {"symbol": "R", "at": [4, 0]}},
      "wires": [[[-3, 0], [0, 0]], [[0, 0], [3, 0]]],
      "buses": [[[0, -2], [0, 2]]],
      "labels": [
        {"text": "D[0..7]", "at": [0, -2]}, {"text": "D[0..7]", "at": [0, 2]},
        {"text": "D0", "at": [-2, 0]}, {"text": "D1", "at": [2, 0]}]}
    `)
  expect summary(list) == ["D0: R1.2 R2.1"]
  expect as_json(list.warnings) == [
    `{"kind":"joined_members","sheet":"main","name":"D0, D1"}`,
    `{"kind":"joined_taps","sheet":"main","at":[0,0]}`,
  ]
}

test "buses that pair bundles in opposite orders are reported, once for all copies" {
  list = convert(`
    "main": {"subsheets": {"a": {"sheet": "swap"}, "b": {"sheet": "swap"}}},
    "swap": {
      "buses": [[[0, 0], [50, 0]], [[0, 20], [50, 20]]],
      "labels": [
        {"text": "D[0..1]", "at": [0, 0]}, {"text": "E[0..1]", "at": [50, 0]},
        {"text": "D[0..1]", "at": [0, 20]}, {"text": "E[1..0]", "at": [50, 20]}],
      "subsheets": {"m": {"sheet": "mem", "pins": {"A[9..10]": [25, 0]}}}},
    "mem": {
      "buses": [[[0, 0], [50, 0]]],
      "labels": [
        {"text": "A[9..10]", "at": [0, 0], "scope": "port"}, {"text": "A[9..10]", "at": [50, 0]}]}
    `)
  expect as_json(list.warnings)
    == [`{"kind":"joined_members","sheet":"swap","name":"A10, A9, D0, D1, E0, E1"}`]
}

test "each connection lists just the members that meet another of their own bundle" {
  list = convert(`
    "main": {
      "wires": [[[0, 0], [30, 0]], [[0, 10], [30, 10]], [[0, 20], [30, 20]]],
      "buses": [[[0, 50], [30, 50]], [[0, 60], [30, 60]]],
      "labels": [
        {"text": "D[0..7]", "at": [0, 50]}, {"text": "D[0..7]", "at": [30, 50]},
        {"text": "E[0..1]", "at": [0, 60]}, {"text": "E[0..1]", "at": [30, 60]},
        {"text": "D5", "at": [0, 0]}, {"text": "D4", "at": [30, 0]},
        {"text": "GND", "at": [15, 0], "scope": "global"},
        {"text": "D2", "at": [0, 10]}, {"text": "D3", "at": [30, 10]}, {"text": "E0", "at": [15, 10]},
        {"text": "D0", "at": [0, 20]}, {"text": "E1", "at": [30, 20]}]}
    `)
  expect as_json(list.warnings) == [
    `{"kind":"joined_members","sheet":"main","name":"D2, D3"}`,
    `{"kind":"joined_members","sheet":"main","name":"D4, D5"}`,
  ]
}

test "global labels that meet through a subsheet are reported" {
  list = convert(`
    "main": {
      "labels": [{"text": "VCC", "at": [0, 0], "scope": "global"}],
      "subsheets": {"a": {"sheet": "short", "pins": {"P": [0, 0]}}}},
    "short": {
      "wires": [[[0, 0], [1, 0]]],
      "labels": [
        {"text": "P", "at": [0, 0], "scope": "port"}, {"text": "GND", "at": [1, 0], "scope": "global"}]}
    `)
  expect messages(list.warnings) == [`board: different global labels are connected: "GND, VCC"`]
}

test "joined members of a global bundle are joined globals too" {
  list = convert(`
    "main": {
      "buses": [[[0, 0], [5, 0]]],
      "wires": [[[0, 2], [5, 2]]],
      "labels": [
        {"text": "D[0..1]", "at": [0, 0], "scope": "global"},
        {"text": "D[0..1]", "at": [5, 0], "scope": "global"},
        {"text": "D0", "at": [0, 2], "scope": "global"},
        {"text": "D1", "at": [5, 2], "scope": "global"}]}
    `)
  expect as_json(list.warnings) == [
    `{"kind":"joined_members","sheet":"main","name":"D0, D1"}`,
    `{"kind":"joined_globals","name":"D0, D1"}`,
  ]
}

test "a dot that misses a crossing, is on nothing or is where a wire crosses a bus is reported" {
  list = convert(`
    "main": {
      "parts": {"R1": {"symbol": "R", "at": [-51, 0]}, "R2": {"symbol": "R", "at": [9, 60]}},
      "wires": [[[-50, 0], [1, 0]], [[1, 0], [50, 0]], [[10, 60], [0, 50]], [[0, 50], [0, -50]]],
      "buses": [[[30, -20], [30, 20]]],
      "junctions": [[30, 0], [1, 0], [-70, 70], [1, 0]],
      "labels": [
        {"text": "A", "at": [50, 0]}, {"text": "B", "at": [0, -50]},
        {"text": "D[0..1]", "at": [30, -20]}, {"text": "D[0..1]", "at": [30, 20]}]}
    `)
  expect list.groups == []
  expect as_json(list.warnings) == [
    `{"kind":"stray_dot","sheet":"main","at":[-70,70]}`,
    `{"kind":"stray_dot","sheet":"main","at":[1,0]}`,
    `{"kind":"stray_dot","sheet":"main","at":[30,0]}`,
  ]
}

test "a dot isn't stray on a pin, a T of wires or of buses, a corner, a label or a tap" {
  list = convert(`
    "main": {
      "parts": {"R1": {"symbol": "R", "at": [9, 0]}, "R2": {"symbol": "R", "at": [9, 20]}},
      "wires": [[[10, 0], [50, 0]], [[10, 20], [20, 20]], [[20, 20], [20, 0]]],
      "buses": [[[50, -20], [50, 20]], [[50, 10], [70, 10]]],
      "junctions": [[10, 0], [20, 0], [20, 20], [30, 0], [50, 0], [50, 10]],
      "labels": [
        {"text": "D0", "at": [30, 0]}, {"text": "D[0..1]", "at": [50, -20]},
        {"text": "D[0..1]", "at": [50, 20]}, {"text": "D[0..1]", "at": [70, 10]}]}
    `)
  expect summary(list) == ["D0: R1.2 R2.2"]
  expect list.warnings == []
}

test "a repeated reference isn't given to another part that's shortened to it" {
  sheets = `
    "main": {
      "parts": {"R100": {"symbol": "R", "at": [0, 0]}},
      "subsheets": {"a": {"sheet": "ch"}, "b": {"sheet": "ch"}}},
    "ch": {"parts": {"R10": {"symbol": "R", "at": [0, 0]}}}
    `
  list = convert(sheets, 3)
  expect list.parts.map(part => part.name) == ["R_2", "R10", "R_3"]
  expect messages(list.renamed)
    == ["renamed part R100 in / to R_2", "renamed part R10 in /b to R_3"]
}

test "a repeated label isn't given to another group that's shortened to it" {
  sheets = `
    "main": {
      "parts": {"R1": {"symbol": "R", "at": [0, 0]}, "R2": {"symbol": "R", "at": [0, 20]}},
      "wires": [[[1, 0], [1, 20]]],
      "labels": [{"text": "SENSE_HI", "at": [1, 10]}],
      "subsheets": {"a": {"sheet": "ch"}, "b": {"sheet": "ch"}}},
    "ch": {
      "parts": {"R3": {"symbol": "R", "at": [0, 0]}, "R4": {"symbol": "R", "at": [0, 20]}},
      "wires": [[[1, 0], [1, 20]]],
      "labels": [{"text": "SENSE", "at": [1, 10]}]}
    `
  list = convert(sheets, 5)
  expect summary(list) == ["SEN_2: R1.2 R2.2", "SENSE: R3_a.2 R4_a.2", "SEN_3: R3_b.2 R4_b.2"]
  expect messages(list.renamed)[4..]
    == ["renamed group SENSE_HI in / to SEN_2", "renamed group SENSE in /b to SEN_3"]
}

test "equal warnings are given once, at the first one's place" {
  list = convert(`
    "main": {
      "wires": [[[5, 5], [5, 5]], [[1, 1], [1, 1]]],
      "buses": [[[5, 5], [5, 5]]],
      "labels": [
        {"text": "B", "at": [0, 0]}, {"text": "A", "at": [0, 0]},
        {"text": "B", "at": [0, 0], "scope": "port"}]}
    `)
  expect as_json(list.warnings) == [
    `{"kind":"empty_line","sheet":"main","at":[5,5]}`,
    `{"kind":"empty_line","sheet":"main","at":[1,1]}`,
    `{"kind":"loose_label","sheet":"main","at":[0,0],"name":"B"}`,
    `{"kind":"loose_label","sheet":"main","at":[0,0],"name":"A"}`,
  ]
}
