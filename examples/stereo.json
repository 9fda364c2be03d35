{
  "top": "main",
  "symbols": {
    "R": {"pins": {"1": [-10, 0], "2": [10, 0]}},
    "JACK": {"pins": {"1": [0, 10], "2": [0, 0], "3": [0, -10]}}
  },
  "sheets": {
    "main": {
      "parts": {"J1": {"symbol": "JACK", "at": [0, 0], "footprint": "TRS-3.5"}},
      "wires": [[[0, 10], [20, 10]], [[0, 0], [20, 0]]],
      "buses": [[[20, 0], [20, 10]]],
      "labels": [
        {"text": "CH[0..1]", "at": [20, 5]},
        {"text": "CH0", "at": [10, 10]},
        {"text": "CH1", "at": [10, 0]},
        {"text": "CH0", "at": [40, 10]},
        {"text": "CH1", "at": [40, -10]},
        {"text": "GND", "at": [0, -10], "scope": "global"}
      ],
      "subsheets": {
        "left": {"sheet": "divider", "pins": {"IN": [40, 10]}},
        "right": {"sheet": "divider", "pins": {"IN": [40, -10]}}
      }
    },
    "divider": {
      "parts": {
        "R1": {"symbol": "R", "at": [10, 0], "value": "10k"},
        "R2": {"symbol": "R", "at": [30, -20], "rotation": 270, "value": "1k"}
      },
      "wires": [[[20, 0], [50, 0]], [[30, 0], [30, -10]]],
      "junctions": [[30, 0]],
      "labels": [
        {"text": "IN", "at": [0, 0], "scope": "port"},
        {"text": "MID", "at": [25, 0]},
        {"text": "GND", "at": [30, -30], "scope": "global"}
      ]
    }
  }
}
