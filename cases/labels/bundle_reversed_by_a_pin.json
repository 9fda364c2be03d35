{
  "top": "t",
  "symbols": {
    "P": {"pins": {"1": [0, 0]}},
    "U": {"pins": {"1": [10, 0], "2": [10, 10], "3": [-10, 0]}}},
  "sheets": {
    "t": {
      "parts": {"J1": {"symbol": "P", "at": [10, 10]}, "J2": {"symbol": "P", "at": [20, 10]}},
      "wires": [[[10, 10], [10, 0]], [[20, 10], [20, 0]]],
      "buses": [[[0, 0], [30, 0]]],
      "labels": [
        {"text": "D[0..1]", "at": [0, 0]}, {"text": "D0", "at": [10, 5]},
        {"text": "D1", "at": [20, 5]}],
      "subsheets": {"mem": {"sheet": "s", "pins": {"A[10..9]": [30, 0]}}}},
    "s": {
      "parts": {"U1": {"symbol": "U", "at": [20, 20], "mirror": true, "rotation": 90}},
      "wires": [[[10, 10], [10, 0]], [[20, 10], [20, 0]]],
      "buses": [[[0, 0], [20, 0]]],
      "labels": [
        {"text": "A[9..10]", "at": [0, 0], "scope": "port"}, {"text": "A9", "at": [20, 5]},
        {"text": "A10", "at": [10, 5]}]}}}
