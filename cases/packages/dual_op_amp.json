{
  "top": "t",
  "symbols": {
    "A": {
      "pins": {"1": [10, 0], "2": [-10, 5], "3": [-10, -5], "4": [0, -10], "8": [0, 10]},
      "shared": ["4", "8"]},
    "B": {
      "pins": {"7": [10, 0], "6": [-10, 5], "5": [-10, -5], "4": [0, -10], "8": [0, 10]},
      "shared": ["4", "8"]},
    "C": {"pins": {"1": [0, 0], "2": [0, -10]}}},
  "sheets": {
    "t": {
      "parts": {
        "U1A": {"symbol": "A", "at": [0, 0], "package": "U1", "value": "TL072"},
        "C1": {"symbol": "C", "at": [80, 15]},
        "U1B": {
          "symbol": "B",
          "at": [50, 5],
          "package": "U1",
          "value": "TL072",
          "footprint": "SO-8"}},
      "wires": [[[10, 0], [40, 0]], [[50, 15], [80, 15]]],
      "labels": [
        {"text": "V+", "at": [60, 15], "scope": "global"},
        {"text": "V-", "at": [0, -10], "scope": "global"},
        {"text": "V-", "at": [50, -5], "scope": "global"},
        {"text": "V-", "at": [80, 5], "scope": "global"}]}}}
