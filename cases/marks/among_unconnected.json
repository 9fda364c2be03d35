{
  "top": "t",
  "symbols": {
    "J": {"pins": {"1": [0, 0], "2": [0, -10], "3": [0, -20], "4": [0, -30]}},
    "R": {"pins": {"1": [-10, 0], "2": [10, 0]}}},
  "sheets": {
    "t": {
      "parts": {"J1": {"symbol": "J", "at": [0, 0]}, "R1": {"symbol": "R", "at": [30, 0]}},
      "wires": [[[0, 0], [20, 0]]],
      "no_connects": [[0, -30], [0, -10]]}}}
