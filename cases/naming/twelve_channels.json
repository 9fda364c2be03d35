{
  "top": "t",
  "symbols": {"P": {"pins": {"1": [0, 0]}}},
  "sheets": {
    "t": {
      "subsheets": {
        "ch_1": {"sheet": "s"}, "ch_10": {"sheet": "s"}, "ch_11": {"sheet": "s"},
        "ch_12": {"sheet": "s"}, "ch_2": {"sheet": "s"}, "ch_3": {"sheet": "s"},
        "ch_4": {"sheet": "s"}, "ch_5": {"sheet": "s"}, "ch_6": {"sheet": "s"},
        "ch_7": {"sheet": "s"}, "ch_8": {"sheet": "s"}, "ch_9": {"sheet": "s"}}},
    "s": {
      "parts": {"R10": {"symbol": "P", "at": [0, 0]}, "C1": {"symbol": "P", "at": [0, 0]}},
      "labels": [{"text": "OUT", "at": [0, 0]}]}}}
