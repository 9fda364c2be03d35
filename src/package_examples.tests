// The owner's examples of packages, each with the very text of its list.

import ./drawing
import ./findings { Problem }
import ./netlist { Netlist }

fn convert(source: Str) -> Text { Netlist.of(drawing.parse(source), 32).to_json() }

test "a global package has gates on several sheets, apart from a local one and an unused sheet" {
  source = `
    {
      "top": "t",
      "symbols": {
        "A": {"pins": {"1": [-10, 0], "2": [10, 0]}},
        "B": {"pins": {"3": [-10, 0], "4": [10, 0]}},
        "PWR": {"pins": {"14": [0, 10], "7": [0, -10]}},
        "C": {"pins": {"1": [0, 0], "2": [0, -10]}}},
      "sheets": {
        "t": {
          "parts": {"U1B": {"symbol": "B", "at": [0, 0], "package": "U1", "scope": "global"}},
          "labels": [{"text": "CLK", "at": [-10, 0], "scope": "global"}],
          "subsheets": {
            "power": {"sheet": "power"},
            "clock": {"sheet": "clock"},
            "io": {"sheet": "io"}}},
        "clock": {
          "parts": {
            "U1A": {
              "symbol": "A",
              "at": [0, 0],
              "package": "U1",
              "scope": "global",
              "value": "74HC04"}},
          "labels": [{"text": "CLK", "at": [10, 0], "scope": "global"}]},
        "power": {
          "parts": {
            "C1": {"symbol": "C", "at": [0, 10]},
            "U1G": {
              "symbol": "PWR",
              "at": [0, 0],
              "package": "U1",
              "scope": "global",
              "footprint": "DIP-14"}},
          "labels": [{"text": "GND", "at": [0, -10], "scope": "global"}]},
        "io": {"parts": {"U1A": {"symbol": "A", "at": [0, 0], "package": "U1"}}},
        "old": {
          "parts": {
            "U1A": {
              "symbol": "A",
              "at": [0, 0],
              "package": "U1",
              "scope": "global",
              "value": "7404"}}}}}
    `
  list = `
    {
      "parts": [
        {"name":"U1","reference":"U1","gates":[{"name":"U1B","path":"/","symbol":"B"},{"name":"U1G","path":"/power","symbol":"PWR"},{"name":"U1A","path":"/clock","symbol":"A"}],"value":"74HC04","footprint":"DIP-14"},
        {"name":"C1","path":"/power","reference":"C1","symbol":"C"},
        {"name":"U1_io","path":"/io","reference":"U1","gates":[{"name":"U1A","path":"/io","symbol":"A"}]}
      ],
      "groups": [
        {"name":"CLK","labels":[{"text":"CLK"}],"pins":[{"part":"U1","pin":"3"},{"part":"U1","pin":"2"}]},
        {"name":"N_C1_1","labels":[],"pins":[{"part":"C1","pin":"1"},{"part":"U1","pin":"14"}]}
      ],
      "unconnected": [
        {"part":"U1","pin":"4","labels":[]},
        {"part":"C1","pin":"2","labels":[]},
        {"part":"U1","pin":"7","labels":[{"text":"GND"}]},
        {"part":"U1","pin":"1","labels":[]},
        {"part":"U1_io","pin":"1","labels":[]},
        {"part":"U1_io","pin":"2","labels":[]}
      ],
      "renamed": [
        {"kind":"part","path":"/io","from":"U1","to":"U1_io"}
      ],
      "warnings": [
        {"kind":"unused_sheet","sheet":"old"}
      ]
    }

    `
  expect convert(source) == list
}

test "gates with different footprints are refused" {
  source = `
    {
      "top": "t",
      "symbols": {
        "A": {"pins": {"1": [-10, 0], "2": [10, 0]}},
        "B": {"pins": {"3": [-10, 0], "4": [10, 0]}}},
      "sheets": {
        "t": {
          "parts": {
            "first": {"symbol": "A", "at": [0, 0], "package": "U7", "footprint": "DIP-14"},
            "second": {"symbol": "B", "at": [50, 0], "package": "U7", "footprint": "SO-14"}}}}}
    `
  expect convert(source) fails Problem.different_footprints("U7", "/", "second")
}

test "a dual op-amp is one part, and its supply is wired on either gate" {
  source = `
    {
      "top": "t",
      "symbols": {
        "A": {
          "pins": {"1": [10, 0], "2": [-10, 5], "3": [-10, -5], "4": [0, -10], "8": [0, 10]},
          "shared": ["4", "8"]},
        "B": {
          "pins": {"7": [10, 0], "6": [-10, 5], "5": [-10, -5], "4": [0, -10], "8": [0, 10]},
          "shared": ["4", "8"]},
        "C": {"pins": {"1": [0, 0], "2": [0, -10]}}},
      "sheets": {
        "t": {
          "parts": {
            "U1A": {"symbol": "A", "at": [0, 0], "package": "U1", "value": "TL072"},
            "C1": {"symbol": "C", "at": [80, 15]},
            "U1B": {
              "symbol": "B",
              "at": [50, 5],
              "package": "U1",
              "value": "TL072",
              "footprint": "SO-8"}},
          "wires": [[[10, 0], [40, 0]], [[50, 15], [80, 15]]],
          "labels": [
            {"text": "V+", "at": [60, 15], "scope": "global"},
            {"text": "V-", "at": [0, -10], "scope": "global"},
            {"text": "V-", "at": [50, -5], "scope": "global"},
            {"text": "V-", "at": [80, 5], "scope": "global"}]}}}
    `
  list = `
    {
      "parts": [
        {"name":"U1","path":"/","reference":"U1","gates":[{"name":"U1A","path":"/","symbol":"A"},{"name":"U1B","path":"/","symbol":"B"}],"value":"TL072","footprint":"SO-8"},
        {"name":"C1","path":"/","reference":"C1","symbol":"C"}
      ],
      "groups": [
        {"name":"V+","labels":[{"text":"V+"}],"pins":[{"part":"U1","pin":"8"},{"part":"C1","pin":"1"}]},
        {"name":"V-","labels":[{"text":"V-"}],"pins":[{"part":"U1","pin":"4"},{"part":"C1","pin":"2"}]},
        {"name":"N_U1_1","labels":[],"pins":[{"part":"U1","pin":"1"},{"part":"U1","pin":"5"}]}
      ],
      "unconnected": [
        {"part":"U1","pin":"2","labels":[]},
        {"part":"U1","pin":"3","labels":[]},
        {"part":"U1","pin":"7","labels":[]},
        {"part":"U1","pin":"6","labels":[]}
      ],
      "renamed": [],
      "warnings": []
    }

    `
  expect convert(source) == list
}

test "hidden pins are on global labels, and are listed once for a package" {
  source = `
    {
      "top": "t",
      "symbols": {
        "A": {"pins": {"1": [-10, 0], "2": [10, 0]}, "hidden": {"14": "VCC", "7": "GND"}},
        "B": {"pins": {"3": [-10, 0], "4": [10, 0]}, "hidden": {"14": "VCC", "7": "GND"}},
        "OSC": {"pins": {"3": [10, 0]}, "hidden": {"4": "VCC", "2": "GND"}},
        "C": {"pins": {"1": [0, 0], "2": [0, -10]}}},
      "sheets": {
        "t": {
          "parts": {
            "X1": {"symbol": "OSC", "at": [-20, 0]},
            "U1A": {"symbol": "A", "at": [0, 0], "package": "U1"},
            "U1B": {"symbol": "B", "at": [20, 0], "package": "U1"},
            "C1": {"symbol": "C", "at": [80, 0]}},
          "labels": [
            {"text": "VCC", "at": [80, 0]},
            {"text": "GND", "at": [80, -10], "scope": "global"}]}}}
    `
  list = `
    {
      "parts": [
        {"name":"X1","path":"/","reference":"X1","symbol":"OSC"},
        {"name":"U1","path":"/","reference":"U1","gates":[{"name":"U1A","path":"/","symbol":"A"},{"name":"U1B","path":"/","symbol":"B"}]},
        {"name":"C1","path":"/","reference":"C1","symbol":"C"}
      ],
      "groups": [
        {"name":"GND","labels":[{"text":"GND"}],"pins":[{"part":"X1","pin":"2"},{"part":"U1","pin":"7"},{"part":"C1","pin":"2"}]},
        {"name":"VCC","labels":[{"text":"VCC"}],"pins":[{"part":"X1","pin":"4"},{"part":"U1","pin":"14"}]},
        {"name":"N_X1_3","labels":[],"pins":[{"part":"X1","pin":"3"},{"part":"U1","pin":"1"}]},
        {"name":"N_U1_2","labels":[],"pins":[{"part":"U1","pin":"2"},{"part":"U1","pin":"3"}]}
      ],
      "unconnected": [
        {"part":"U1","pin":"4","labels":[]},
        {"part":"C1","pin":"1","labels":[{"text":"VCC","path":"/"}]}
      ],
      "renamed": [],
      "warnings": [
        {"kind":"local_and_global","sheet":"t","name":"VCC"}
      ]
    }

    `
  expect convert(source) == list
}

test "one gate that's drawn twice is refused" {
  source = `
    {
      "top": "t",
      "symbols": {
        "A": {
          "pins": {"1": [10, 0], "2": [-10, 5], "3": [-10, -5], "4": [0, -10], "8": [0, 10]},
          "shared": ["4", "8"]}},
      "sheets": {
        "t": {
          "parts": {
            "first": {"symbol": "A", "at": [0, 0], "package": "U7"},
            "second": {"symbol": "A", "at": [50, 0], "package": "U7"}}}}}
    `
  expect convert(source) fails Problem.unshared_pin("U7", "/", "second", "1")
}

test "a global gate is refused on a sheet that's copied further up" {
  source = `
    {
      "top": "t",
      "symbols": {"PWR": {"pins": {"14": [0, 10], "7": [0, -10]}, "shared": ["14", "7"]}},
      "sheets": {
        "t": {"subsheets": {"a": {"sheet": "m"}, "b": {"sheet": "m"}}},
        "m": {"subsheets": {"p": {"sheet": "s"}}},
        "s": {
          "parts": {
            "supply": {"symbol": "PWR", "at": [0, 0], "package": "U7", "scope": "global"}}}}}
    `
  expect convert(source) fails Problem.global_gate_copied("s", "U7")
}

test "a shared pin that joins two supplies is reported, in just the copy where it does" {
  source = `
    {
      "top": "t",
      "symbols": {
        "A": {"pins": {"1": [10, 0], "8": [0, 10]}, "shared": ["8"]},
        "B": {"pins": {"7": [10, 0], "8": [0, 10]}, "shared": ["8"]}},
      "sheets": {
        "t": {
          "labels": [
            {"text": "+5V", "at": [0, 0], "scope": "global"},
            {"text": "+5V", "at": [0, 10], "scope": "global"},
            {"text": "+5V", "at": [50, 0], "scope": "global"},
            {"text": "+12V", "at": [50, 10], "scope": "global"}],
          "subsheets": {
            "left": {"sheet": "s", "pins": {"VA": [0, 0], "VB": [0, 10]}},
            "right": {"sheet": "s", "pins": {"VA": [50, 0], "VB": [50, 10]}}}},
        "s": {
          "parts": {
            "U1A": {"symbol": "A", "at": [0, 0], "package": "U1"},
            "U1B": {"symbol": "B", "at": [50, 0], "package": "U1", "scope": "local"}},
          "labels": [
            {"text": "VA", "at": [0, 10], "scope": "port"},
            {"text": "VB", "at": [50, 10], "scope": "port"}]}}}
    `
  list = `
    {
      "parts": [
        {"name":"U1_left","path":"/left","reference":"U1","gates":[{"name":"U1A","path":"/left","symbol":"A"},{"name":"U1B","path":"/left","symbol":"B"}]},
        {"name":"U1_right","path":"/right","reference":"U1","gates":[{"name":"U1A","path":"/right","symbol":"A"},{"name":"U1B","path":"/right","symbol":"B"}]}
      ],
      "groups": [
        {"name":"+12V","labels":[{"text":"+12V"},{"text":"+5V"},{"text":"VA","path":"/left"},{"text":"VA","path":"/right"},{"text":"VB","path":"/left"},{"text":"VB","path":"/right"}],"pins":[{"part":"U1_left","pin":"8"},{"part":"U1_right","pin":"8"}]}
      ],
      "unconnected": [
        {"part":"U1_left","pin":"1","labels":[]},
        {"part":"U1_left","pin":"7","labels":[]},
        {"part":"U1_right","pin":"1","labels":[]},
        {"part":"U1_right","pin":"7","labels":[]}
      ],
      "renamed": [
        {"kind":"part","path":"/left","from":"U1","to":"U1_left"},
        {"kind":"part","path":"/right","from":"U1","to":"U1_right"}
      ],
      "warnings": [
        {"kind":"joined_globals","name":"+12V, +5V"},
        {"kind":"joined_by_pin","name":"U1_right/8"}
      ]
    }

    `
  expect convert(source) == list
}

test "a hidden pin that a power gate wires to something else is reported" {
  source = `
    {
      "top": "t",
      "symbols": {
        "A": {"pins": {"1": [-10, 0], "2": [10, 0]}, "hidden": {"14": "VCC", "7": "GND"}},
        "PWR": {"pins": {"14": [0, 10], "7": [0, -10]}, "shared": ["14", "7"]},
        "C": {"pins": {"1": [0, 0], "2": [0, -10]}}},
      "sheets": {
        "t": {
          "parts": {
            "U1A": {"symbol": "A", "at": [0, 0], "package": "U1"},
            "U1G": {"symbol": "PWR", "at": [50, 0], "package": "U1"},
            "C1": {"symbol": "C", "at": [50, 10]},
            "U2A": {"symbol": "C", "at": [90, 0]}}}}}
    `
  list = `
    {
      "parts": [
        {"name":"U1","path":"/","reference":"U1","gates":[{"name":"U1A","path":"/","symbol":"A"},{"name":"U1G","path":"/","symbol":"PWR"}]},
        {"name":"C1","path":"/","reference":"C1","symbol":"C"},
        {"name":"U2A","path":"/","reference":"U2A","symbol":"C"}
      ],
      "groups": [
        {"name":"VCC","labels":[{"text":"VCC"}],"pins":[{"part":"U1","pin":"14"},{"part":"C1","pin":"1"}]}
      ],
      "unconnected": [
        {"part":"U1","pin":"1","labels":[]},
        {"part":"U1","pin":"2","labels":[]},
        {"part":"U1","pin":"7","labels":[{"text":"GND"}]},
        {"part":"C1","pin":"2","labels":[]},
        {"part":"U2A","pin":"1","labels":[]},
        {"part":"U2A","pin":"2","labels":[]}
      ],
      "renamed": [],
      "warnings": [
        {"kind":"joined_by_pin","name":"U1/14"}
      ]
    }

    `
  expect convert(source) == list
}
