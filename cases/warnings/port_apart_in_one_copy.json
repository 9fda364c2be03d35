{
  "top": "t",
  "symbols": {"P": {"pins": {"1": [0, 0]}}, "R": {"pins": {"1": [-10, 0], "2": [10, 0]}}},
  "sheets": {
    "t": {
      "labels": [
        {"text": "GND", "at": [0, 0], "scope": "global"},
        {"text": "GND", "at": [20, 0], "scope": "global"},
        {"text": "GND", "at": [40, 0], "scope": "global"},
        {"text": "VCC", "at": [0, 10], "scope": "global"}],
      "subsheets": {
        "a": {"sheet": "s", "pins": {"GND": [0, 0], "VCC": [0, 10]}},
        "b": {"sheet": "s", "pins": {"GND": [20, 0], "VCC": [20, 10]}},
        "c": {"sheet": "s", "pins": {"GND": [40, 0], "VCC": [40, 10]}}}},
    "s": {
      "parts": {"C1": {"symbol": "R", "at": [0, 0]}, "J1": {"symbol": "P", "at": [0, 20]}},
      "labels": [
        {"text": "VCC", "at": [-10, 0], "scope": "port"},
        {"text": "GND", "at": [10, 0], "scope": "port"}, {"text": "EN", "at": [0, 20]}]},
    "spare": {
      "parts": {"J9": {"symbol": "P", "at": [0, 0]}},
      "labels": [{"text": "EN", "at": [0, 0], "scope": "global"}]}}}
