{
  "parts": [
    {"name":"J1","path":"/","reference":"J1","symbol":"P"},
    {"name":"U1","reference":"U1","gates":[{"name":"U1A","path":"/","symbol":"A"},{"name":"U1B","path":"/a","symbol":"B"}]}
  ],
  "groups": [
    {"name":"VCC","labels":[{"text":"VCC"},{"text":"VCC","path":"/"}],"pins":[{"part":"J1","pin":"1"},{"part":"U1","pin":"8"}]}
  ],
  "unconnected": [
    {"part":"U1","pin":"1","labels":[]},
    {"part":"U1","pin":"3","labels":[]},
    {"part":"U1","pin":"7","labels":[]}
  ],
  "renamed": [],
  "warnings": [
    {"kind":"joined_by_pin","name":"U1/8"}
  ]
}
