{
  "top": "t",
  "symbols": {"P": {"pins": {"1": [0, 0]}}},
  "sheets": {
    "t": {
      "parts": {
        "J1": {"symbol": "P", "at": [-10, 0]},
        "J2": {"symbol": "P", "at": [10, 0]},
        "J3": {"symbol": "P", "at": [-10, -10]},
        "J4": {"symbol": "P", "at": [10, 10]},
        "J5": {"symbol": "P", "at": [-10, 20]},
        "J6": {"symbol": "P", "at": [10, 20]}},
      "wires": [
        [[-10, 0], [0, 0]], [[0, 0], [10, 0]], [[-10, -10], [10, 10]], [[-10, 20], [0, 20]],
        [[0, 20], [10, 20]]],
      "buses": [[[0, -20], [0, 20]]],
      "labels": [
        {"text": "D[0..7]", "at": [0, -20]}, {"text": "D0", "at": [-5, 0]},
        {"text": "D8", "at": [5, 0]}, {"text": "D1", "at": [-5, 20]},
        {"text": "D9", "at": [5, 20]}]}}}
