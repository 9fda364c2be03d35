{
  "parts": [
    {"name":"U1","path":"/","reference":"U1","gates":[{"name":"U1A","path":"/","symbol":"A"},{"name":"U1G","path":"/","symbol":"PWR"}]},
    {"name":"C1","path":"/","reference":"C1","symbol":"C"},
    {"name":"U2A","path":"/","reference":"U2A","symbol":"C"}
  ],
  "groups": [
    {"name":"VCC","labels":[{"text":"VCC"}],"pins":[{"part":"U1","pin":"14"},{"part":"C1","pin":"1"}]}
  ],
  "unconnected": [
    {"part":"U1","pin":"1","labels":[]},
    {"part":"U1","pin":"2","labels":[]},
    {"part":"U1","pin":"7","labels":[{"text":"GND"}]},
    {"part":"C1","pin":"2","labels":[]},
    {"part":"U2A","pin":"1","labels":[]},
    {"part":"U2A","pin":"2","labels":[]}
  ],
  "renamed": [],
  "warnings": [
    {"kind":"joined_by_pin","name":"U1/14"}
  ]
}
