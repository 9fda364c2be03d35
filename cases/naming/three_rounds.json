{
  "top": "t",
  "symbols": {"P": {"pins": {"1": [0, 0]}}},
  "sheets": {
    "t": {
      "parts": {
        "TP_100_A": {"symbol": "P", "at": [0, 0]},
        "TP 100": {"symbol": "P", "at": [10, 0]},
        "r1": {"symbol": "P", "at": [0, 10]},
        "R1": {"symbol": "P", "at": [10, 10]},
        "R1 2": {"symbol": "P", "at": [0, 20]},
        "J1": {"symbol": "P", "at": [10, 20]},
        "J2": {"symbol": "P", "at": [0, 30]},
        "J3": {"symbol": "P", "at": [10, 30]}},
      "wires": [
        [[0, 0], [10, 0]], [[0, 10], [10, 10]], [[0, 20], [10, 20]], [[0, 30], [10, 30]]],
      "labels": [
        {"text": "RESET_LOW", "at": [5, 0]}, {"text": "RESET~", "at": [5, 10]},
        {"text": "n j2 1", "at": [5, 20]}]}}}
