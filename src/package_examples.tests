// The owner's examples of packages, each with the very text of its list.

import ./drawing
import ./findings { Problem }
import ./netlist { Netlist }

fn convert(source: Str) -> Text { Netlist.of(drawing.parse(source), 32).to_json() }

test "a global package has gates on several sheets, apart from a local one and an unused sheet" {
  source = `
    {
      "top": "t",
      "symbols": {
        "A": {"pins": {"1": [-10, 0], "2": [10, 0]}},
        "B": {"pins": {"3": [-10, 0], "4": [10, 0]}},
        "PWR": {"pins": {"14": [0, 10], "7": [0, -10]}},
        "C": {"pins": {"1": [0, 0], "2": [0, -10]}}},
      "sheets": {
        "t": {
          "parts": {"U1B": {"symbol": "B", "at": [0, 0], "package": "U1", "scope": "global"}},
          "labels": [{"text": "CLK", "at": [-10, 0], "scope": "global"}],
          "subsheets": {
            "power": {"sheet": "power"},
            "clock": {"sheet": "clock"},
            "io": {"sheet": "io"}}},
        "clock": {
          "parts": {
            "U1A": {
              "symbol": "A",
              "at": [0, 0],
              "package": "U1",
              "scope": "global",
              "value": "74HC04"}},
          "labels": [{"text": "CLK", "at": [10, 0], "scope": "global"}]},
        "power": {
          "parts": {
            "C1": {"symbol": "C", "at": [0, 10]},
            "U1G": {
              "symbol": "PWR",
              "at": [0, 0],
              "package": "U1",
              "scope": "global",
              "footprint": "DIP-14"}},
          "labels": [{"text": "GND", "at": [0, -10], "scope": "global"}]},
        "io": {"parts": {"U1A": {"symbol": "A", "at": [0, 0], "package": "U1"}}},
        "old": {
          "parts": {
            "U1A": {
              "symbol": "A",
              "at": [0, 0],
              "package": "U1",
              "scope": "global",
              "value": "7404"}}}}}
    `
  list = `
    {
      "parts": [
        {"name":"U1","reference":"U1","gates":[{"name":"U1B","path":"/","symbol":"B"},{"name":"U1G","path":"/power","symbol":"PWR"},{"name":"U1A","path":"/clock","symbol":"A"}],"value":"74HC04","footprint":"DIP-14"},
        {"name":"C1","path":"/power","reference":"C1","symbol":"C"},
        {"name":"U1_io","path":"/io","reference":"U1","gates":[{"name":"U1A","path":"/io","symbol":"A"}]}
      ],
      "groups": [
        {"name":"CLK","labels":[{"text":"CLK"}],"pins":[{"part":"U1","pin":"3"},{"part":"U1","pin":"2"}]},
        {"name":"N_C1_1","labels":[],"pins":[{"part":"C1","pin":"1"},{"part":"U1","pin":"14"}]}
      ],
      "unconnected": [
        {"part":"U1","pin":"4","labels":[]},
        {"part":"C1","pin":"2","labels":[]},
        {"part":"U1","pin":"7","labels":[{"text":"GND"}]},
        {"part":"U1","pin":"1","labels":[]},
        {"part":"U1_io","pin":"1","labels":[]},
        {"part":"U1_io","pin":"2","labels":[]}
      ],
      "renamed": [
        {"kind":"part","path":"/io","from":"U1","to":"U1_io"}
      ],
      "warnings": [
        {"kind":"unused_sheet","sheet":"old"}
      ]
    }

    `
  expect convert(source) == list
}

test "gates with different footprints are refused" {
  source = `
    {
      "top": "t",
      "symbols": {
        "A": {"pins": {"1": [-10, 0], "2": [10, 0]}},
        "B": {"pins": {"3": [-10, 0], "4": [10, 0]}}},
      "sheets": {
        "t": {
          "parts": {
            "first": {"symbol": "A", "at": [0, 0], "package": "U7", "footprint": "DIP-14"},
            "second": {"symbol": "B", "at": [50, 0], "package": "U7", "footprint": "SO-14"}}}}}
    `
  expect convert(source) fails Problem.different_footprints("U7", "/", "second")
}
