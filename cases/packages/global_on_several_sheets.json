{
  "top": "t",
  "symbols": {
    "A": {"pins": {"1": [-10, 0], "2": [10, 0]}},
    "B": {"pins": {"3": [-10, 0], "4": [10, 0]}},
    "PWR": {"pins": {"14": [0, 10], "7": [0, -10]}},
    "C": {"pins": {"1": [0, 0], "2": [0, -10]}}},
  "sheets": {
    "t": {
      "parts": {"U1B": {"symbol": "B", "at": [0, 0], "package": "U1", "scope": "global"}},
      "labels": [{"text": "CLK", "at": [-10, 0], "scope": "global"}],
      "subsheets": {
        "power": {"sheet": "power"},
        "clock": {"sheet": "clock"},
        "io": {"sheet": "io"}}},
    "clock": {
      "parts": {
        "U1A": {
          "symbol": "A",
          "at": [0, 0],
          "package": "U1",
          "scope": "global",
          "value": "74HC04"}},
      "labels": [{"text": "CLK", "at": [10, 0], "scope": "global"}]},
    "power": {
      "parts": {
        "C1": {"symbol": "C", "at": [0, 10]},
        "U1G": {
          "symbol": "PWR",
          "at": [0, 0],
          "package": "U1",
          "scope": "global",
          "footprint": "DIP-14"}},
      "labels": [{"text": "GND", "at": [0, -10], "scope": "global"}]},
    "io": {"parts": {"U1A": {"symbol": "A", "at": [0, 0], "package": "U1"}}},
    "old": {
      "parts": {
        "U1A": {
          "symbol": "A",
          "at": [0, 0],
          "package": "U1",
          "scope": "global",
          "value": "7404"}}}}}
