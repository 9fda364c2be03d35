{
  "top": "t",
  "symbols": {"J": {"pins": {"1": [0, 0], "2": [0, -10], "3": [0, -20], "4": [0, -30]}}},
  "sheets": {
    "t": {"subsheets": {"left": {"sheet": "io"}, "right": {"sheet": "io"}}},
    "io": {
      "parts": {"J1": {"symbol": "J", "at": [0, 0]}},
      "wires": [[[0, 0], [0, -10]]],
      "labels": [{"text": "SPARE", "at": [0, -20]}],
      "no_connects": [[0, -20], [1, -30]]},
    "old": {"no_connects": [[5, 5]]}}}
