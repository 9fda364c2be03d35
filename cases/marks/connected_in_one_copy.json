{
  "top": "t",
  "symbols": {"P": {"pins": {"1": [0, 0]}}, "S": {"pins": {"1": [0, 0], "2": [0, 0]}}},
  "sheets": {
    "t": {
      "parts": {"J1": {"symbol": "P", "at": [0, 0]}, "U2": {"symbol": "S", "at": [50, 0]}},
      "wires": [[[0, 0], [20, 0]]],
      "no_connects": [[50, 0]],
      "subsheets": {
        "a": {"sheet": "s", "pins": {"X": [20, 30]}},
        "b": {"sheet": "s", "pins": {"X": [20, 0]}}}},
    "s": {
      "parts": {"U1": {"symbol": "P", "at": [0, 0]}},
      "labels": [{"text": "X", "at": [0, 0], "scope": "port"}],
      "no_connects": [[0, 0]]}}}
