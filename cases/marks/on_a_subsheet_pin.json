{
  "top": "t",
  "symbols": {"R": {"pins": {"1": [-10, 0], "2": [10, 0]}}},
  "sheets": {
    "t": {
      "subsheets": {
        "a": {"sheet": "s", "pins": {"IN": [0, 0], "EN": [0, 10], "D[0..1]": [0, 20]}}},
      "no_connects": [[0, 0], [0, 20], [0, 5]]},
    "s": {
      "parts": {"R1": {"symbol": "R", "at": [0, 0]}},
      "labels": [
        {"text": "IN", "at": [-10, 0], "scope": "port"},
        {"text": "D[0..1]", "at": [0, 30], "scope": "port"}],
      "buses": [[[0, 30], [10, 30]]],
      "no_connects": [[10, 0]]}}}
