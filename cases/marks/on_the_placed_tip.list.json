{
  "parts": [
    {"name":"Q1","path":"/","reference":"Q1","symbol":"Q"}
  ],
  "groups": [],
  "unconnected": [
    {"part":"Q1","pin":"B","labels":[]},
    {"part":"Q1","pin":"C","labels":[],"no_connect":true},
    {"part":"Q1","pin":"E","labels":[]}
  ],
  "renamed": [],
  "warnings": [
    {"kind":"loose_no_connect","sheet":"t","at":[100,111]},
    {"kind":"loose_no_connect","sheet":"t","at":[105,110]}
  ]
}
