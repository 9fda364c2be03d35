{
  "top": "t",
  "symbols": {
    "P": {"pins": {"1": [0, 0]}},
    "A": {"pins": {"1": [-10, 0], "3": [10, 0], "8": [0, 10]}, "shared": ["8"]},
    "B": {"pins": {"7": [10, 0]}, "hidden": {"8": "VCC"}}},
  "sheets": {
    "t": {
      "parts": {
        "J1": {"symbol": "P", "at": [20, 10]},
        "U1A": {"symbol": "A", "at": [0, 0], "package": "U1", "scope": "global"}},
      "wires": [[[0, 10], [20, 10]]],
      "labels": [{"text": "VCC", "at": [10, 10]}],
      "subsheets": {"a": {"sheet": "s"}}},
    "s": {"parts": {"U1B": {"symbol": "B", "at": [0, 0], "package": "U1", "scope": "global"}}}}}
