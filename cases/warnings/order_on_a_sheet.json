{
  "top": "t",
  "symbols": {"P": {"pins": {"1": [0, 0]}}},
  "sheets": {
    "old": {},
    "t": {
      "parts": {
        "J1": {"symbol": "P", "at": [0, 0]},
        "J2": {"symbol": "P", "at": [0, 100]},
        "J3": {"symbol": "P", "at": [0, 120]}},
      "wires": [
        [[0, 0], [10, 0]], [[5, 5], [5, 5]], [[0, 20], [10, 20]], [[10, 20], [20, 20]],
        [[10, 15], [10, 25]], [[0, 40], [10, 45]], [[10, 45], [21, 50]], [[0, 50], [10, 45]],
        [[10, 45], [21, 40]], [[10, 60], [10, 70]], [[0, 80], [10, 80]]],
      "buses": [[[0, 60], [20, 60]]],
      "junctions": [[50, 50]],
      "no_connects": [[60, 60]],
      "labels": [
        {"text": "A", "at": [0, 20]}, {"text": "A", "at": [20, 20]},
        {"text": "B", "at": [10, 15]}, {"text": "B", "at": [10, 25]},
        {"text": "C", "at": [0, 40]}, {"text": "C", "at": [21, 50]},
        {"text": "C", "at": [0, 50]}, {"text": "C", "at": [21, 40]},
        {"text": "D[0..1]", "at": [0, 60]}, {"text": "D9", "at": [10, 70]},
        {"text": "D0", "at": [0, 80]}, {"text": "D1", "at": [10, 80]},
        {"text": "LOST", "at": [70, 70]}, {"text": "VCC", "at": [0, 100]},
        {"text": "VCC", "at": [0, 120], "scope": "global"},
        {"text": "GND", "at": [0, 120], "scope": "global"}],
      "subsheets": {"a": {"sheet": "s", "pins": {"IN": [90, 0]}}}},
    "s": {
      "parts": {"J4": {"symbol": "P", "at": [0, 0]}},
      "labels": [{"text": "OUT", "at": [0, 0], "scope": "port"}]}}}
