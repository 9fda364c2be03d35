{
  "top": "t",
  "symbols": {"P": {"pins": {"1": [0, 0]}}},
  "sheets": {
    "t": {
      "parts": {
        "J1": {"symbol": "P", "at": [0, 0]},
        "J2": {"symbol": "P", "at": [20, 0]},
        "U1": {"symbol": "P", "at": [10, 0]}},
      "wires": [[[0, 0], [20, 0]]],
      "no_connects": [[10, 0]]}}}
