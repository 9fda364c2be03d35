{
  "top": "t",
  "symbols": {"R": {"pins": {"1": [-10, 0], "2": [10, 0]}}},
  "sheets": {
    "t": {
      "parts": {"R1": {"symbol": "R", "at": [0, 0]}},
      "wires": [[[10, 0], [20, 0]], [[-10, 0], [-20, 0]]],
      "no_connects": [[20, 0], [-10, 0], [15, 0], [15, -5]]}}}
