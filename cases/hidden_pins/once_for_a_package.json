{
  "top": "t",
  "symbols": {
    "A": {"pins": {"1": [-10, 0], "2": [10, 0]}, "hidden": {"14": "VCC", "7": "GND"}},
    "B": {"pins": {"3": [-10, 0], "4": [10, 0]}, "hidden": {"14": "VCC", "7": "GND"}},
    "OSC": {"pins": {"3": [10, 0]}, "hidden": {"4": "VCC", "2": "GND"}},
    "C": {"pins": {"1": [0, 0], "2": [0, -10]}}},
  "sheets": {
    "t": {
      "parts": {
        "X1": {"symbol": "OSC", "at": [-20, 0]},
        "U1A": {"symbol": "A", "at": [0, 0], "package": "U1"},
        "U1B": {"symbol": "B", "at": [20, 0], "package": "U1"},
        "C1": {"symbol": "C", "at": [80, 0]}},
      "labels": [
        {"text": "VCC", "at": [80, 0]},
        {"text": "GND", "at": [80, -10], "scope": "global"}]}}}
