{
  "top": "t",
  "symbols": {
    "A": {"pins": {"1": [10, 0], "8": [0, 10]}, "shared": ["8"], "hidden": {"4": "GND"}},
    "B": {"pins": {"7": [10, 0], "8": [0, 10]}, "shared": ["8"]}},
  "sheets": {
    "t": {
      "parts": {
        "U1A": {"symbol": "A", "at": [0, 0], "package": "U1"},
        "U1B": {"symbol": "B", "at": [50, 0], "package": "U1"},
        "U2A": {"symbol": "A", "at": [0, 50], "package": "U2"},
        "U2B": {"symbol": "B", "at": [50, 50], "package": "U2"}},
      "no_connects": [[50, 10], [0, 60], [50, 60], [60, 50], [0, 0]]}}}
