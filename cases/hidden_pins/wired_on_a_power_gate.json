{
  "top": "t",
  "symbols": {
    "A": {"pins": {"1": [-10, 0], "2": [10, 0]}, "hidden": {"14": "VCC", "7": "GND"}},
    "PWR": {"pins": {"14": [0, 10], "7": [0, -10]}, "shared": ["14", "7"]},
    "C": {"pins": {"1": [0, 0], "2": [0, -10]}}},
  "sheets": {
    "t": {
      "parts": {
        "U1A": {"symbol": "A", "at": [0, 0], "package": "U1"},
        "U1G": {"symbol": "PWR", "at": [50, 0], "package": "U1"},
        "C1": {"symbol": "C", "at": [50, 10]},
        "U2A": {"symbol": "C", "at": [90, 0]}}}}}
