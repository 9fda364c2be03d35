{
  "top": "t",
  "symbols": {
    "A": {"pins": {"1": [10, 0], "8": [0, 10]}, "shared": ["8"]},
    "B": {"pins": {"7": [10, 0], "8": [0, 10]}, "shared": ["8"]}},
  "sheets": {
    "t": {
      "labels": [
        {"text": "+5V", "at": [0, 0], "scope": "global"},
        {"text": "+5V", "at": [0, 10], "scope": "global"},
        {"text": "+5V", "at": [50, 0], "scope": "global"},
        {"text": "+12V", "at": [50, 10], "scope": "global"}],
      "subsheets": {
        "left": {"sheet": "s", "pins": {"VA": [0, 0], "VB": [0, 10]}},
        "right": {"sheet": "s", "pins": {"VA": [50, 0], "VB": [50, 10]}}}},
    "s": {
      "parts": {
        "U1A": {"symbol": "A", "at": [0, 0], "package": "U1"},
        "U1B": {"symbol": "B", "at": [50, 0], "package": "U1", "scope": "local"}},
      "labels": [
        {"text": "VA", "at": [0, 10], "scope": "port"},
        {"text": "VB", "at": [50, 10], "scope": "port"}]}}}
