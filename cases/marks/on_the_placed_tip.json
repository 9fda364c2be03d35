{
  "top": "t",
  "symbols": {"Q": {"pins": {"B": [-10, 0], "C": [5, 10], "E": [5, -10]}}},
  "sheets": {
    "t": {
      "parts": {"Q1": {"symbol": "Q", "at": [100, 100], "mirror": true, "rotation": 90}},
      "no_connects": [[105, 110], [90, 95], [90, 95], [105, 110], [100, 111]]}}}
