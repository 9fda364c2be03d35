{
  "parts": [
    {"name":"R1","path":"/","reference":"R1","symbol":"R"}
  ],
  "groups": [],
  "unconnected": [
    {"part":"R1","pin":"1","labels":[],"no_connect":true},
    {"part":"R1","pin":"2","labels":[]}
  ],
  "renamed": [],
  "warnings": [
    {"kind":"dangling_wire","sheet":"t","at":[-20,0]},
    {"kind":"dangling_wire","sheet":"t","at":[20,0]},
    {"kind":"loose_no_connect","sheet":"t","at":[15,-5]},
    {"kind":"loose_no_connect","sheet":"t","at":[15,0]},
    {"kind":"loose_no_connect","sheet":"t","at":[20,0]}
  ]
}
