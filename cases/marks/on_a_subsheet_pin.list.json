{
  "parts": [
    {"name":"R1","path":"/a","reference":"R1","symbol":"R"}
  ],
  "groups": [],
  "unconnected": [
    {"part":"R1","pin":"1","labels":[{"text":"IN","path":"/a"}]},
    {"part":"R1","pin":"2","labels":[],"no_connect":true}
  ],
  "renamed": [],
  "warnings": [
    {"kind":"pin_without_port","sheet":"t","name":"a/EN"},
    {"kind":"loose_no_connect","sheet":"t","at":[0,5]},
    {"kind":"dangling_bus","sheet":"s","at":[10,30]}
  ]
}
