{
  "parts": [
    {"name":"U1","path":"/","reference":"U1","gates":[{"name":"U1A","path":"/","symbol":"A"},{"name":"U1B","path":"/","symbol":"B"}]},
    {"name":"U2","path":"/","reference":"U2","gates":[{"name":"U2A","path":"/","symbol":"A"},{"name":"U2B","path":"/","symbol":"B"}]}
  ],
  "groups": [
    {"name":"GND","labels":[{"text":"GND"}],"pins":[{"part":"U1","pin":"4"},{"part":"U2","pin":"4"}]}
  ],
  "unconnected": [
    {"part":"U1","pin":"1","labels":[]},
    {"part":"U1","pin":"8","labels":[],"no_connect":true},
    {"part":"U1","pin":"7","labels":[]},
    {"part":"U2","pin":"1","labels":[]},
    {"part":"U2","pin":"8","labels":[],"no_connect":true},
    {"part":"U2","pin":"7","labels":[],"no_connect":true}
  ],
  "renamed": [],
  "warnings": [
    {"kind":"loose_no_connect","sheet":"t","at":[0,0]}
  ]
}
