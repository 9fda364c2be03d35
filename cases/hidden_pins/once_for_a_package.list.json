{
  "parts": [
    {"name":"X1","path":"/","reference":"X1","symbol":"OSC"},
    {"name":"U1","path":"/","reference":"U1","gates":[{"name":"U1A","path":"/","symbol":"A"},{"name":"U1B","path":"/","symbol":"B"}]},
    {"name":"C1","path":"/","reference":"C1","symbol":"C"}
  ],
  "groups": [
    {"name":"GND","labels":[{"text":"GND"}],"pins":[{"part":"X1","pin":"2"},{"part":"U1","pin":"7"},{"part":"C1","pin":"2"}]},
    {"name":"VCC","labels":[{"text":"VCC"}],"pins":[{"part":"X1","pin":"4"},{"part":"U1","pin":"14"}]},
    {"name":"N_X1_3","labels":[],"pins":[{"part":"X1","pin":"3"},{"part":"U1","pin":"1"}]},
    {"name":"N_U1_2","labels":[],"pins":[{"part":"U1","pin":"2"},{"part":"U1","pin":"3"}]}
  ],
  "unconnected": [
    {"part":"U1","pin":"4","labels":[]},
    {"part":"C1","pin":"1","labels":[{"text":"VCC","path":"/"}]}
  ],
  "renamed": [],
  "warnings": [
    {"kind":"local_and_global","sheet":"t","name":"VCC"}
  ]
}
