{
  "top": "t",
  "symbols": {
    "R": {"pins": {"1": [-10, 0], "2": [10, 0]}},
    "U": {"pins": {"1": [0, 0]}, "hidden": {"14": "VCC"}}},
  "sheets": {
    "t": {
      "parts": {"R1": {"symbol": "R", "at": [0, 0]}},
      "buses": [[[0, -10], [0, 10]]],
      "wires": [[[-10, 0], [0, 0]], [[0, 0], [10, 0]]],
      "no_connects": [[10, 0], [50, 50]],
      "labels": [
        {"text": "D[0..7]", "at": [0, 10]}, {"text": "D[0..7]", "at": [0, -10]},
        {"text": "D0", "at": [-5, 0]}, {"text": "VCC", "at": [5, 0]}],
      "subsheets": {"a": {"sheet": "s"}}},
    "s": {
      "parts": {"U1": {"symbol": "U", "at": [0, 0]}},
      "labels": [
        {"text": "A", "at": [0, 0], "scope": "global"},
        {"text": "B", "at": [0, 0], "scope": "global"}]}}}
