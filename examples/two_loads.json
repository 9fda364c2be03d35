{
  "top": "main",
  "symbols": {"R": {"pins": {"1": [-10, 0], "2": [10, 0]}}},
  "sheets": {
    "main": {
      "wires": [[[0, 0], [50, 0]]],
      "subsheets": {
        "left": {"sheet": "load", "pins": {"IN": [0, 0]}},
        "right": {"sheet": "load", "pins": {"IN": [50, 0]}}
      }
    },
    "load": {
      "parts": {"R1": {"symbol": "R", "at": [0, 0]}},
      "labels": [{"text": "IN", "at": [-10, 0], "scope": "port"}],
      "wires": [[[10, 0], [20, 0]]]
    }
  }
}
