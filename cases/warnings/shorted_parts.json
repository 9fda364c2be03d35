{
  "top": "t",
  "symbols": {
    "P": {"pins": {"1": [0, 0]}},
    "R": {"pins": {"1": [-10, 0], "2": [10, 0]}},
    "RB": {"pins": {"3": [-10, 0], "4": [10, 0]}},
    "POT": {"pins": {"1": [-10, 0], "2": [0, 10], "3": [10, 0]}}},
  "sheets": {
    "t": {
      "parts": {
        "J1": {"symbol": "P", "at": [-20, 0]},
        "J2": {"symbol": "P", "at": [20, 0]},
        "RN1A": {"symbol": "R", "at": [0, 30], "package": "RN1"},
        "RN1B": {"symbol": "RB", "at": [0, 40], "package": "RN1"},
        "R1": {"symbol": "R", "at": [0, 0]},
        "RV1": {"symbol": "POT", "at": [0, 60]}},
      "wires": [[[-20, 0], [20, 0]], [[0, 70], [10, 60]]],
      "labels": [{"text": "A", "at": [-10, 40]}, {"text": "A", "at": [10, 40]}]}}}
