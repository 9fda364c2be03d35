{
  "top": "t",
  "symbols": {
    "P": {"pins": {"1": [0, 0]}},
    "U": {"pins": {"1": [0, 0]}, "hidden": {"14": "VCC"}}},
  "sheets": {
    "t": {
      "parts": {"J1": {"symbol": "P", "at": [0, 0]}, "C1": {"symbol": "P", "at": [20, 0]}},
      "wires": [[[0, 0], [20, 0]]],
      "labels": [{"text": "VCC", "at": [10, 0]}],
      "subsheets": {"a": {"sheet": "s"}}},
    "s": {
      "parts": {"U1": {"symbol": "U", "at": [0, 0]}, "U2": {"symbol": "U", "at": [20, 0]}}}}}
