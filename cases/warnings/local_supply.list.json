{
  "parts": [
    {"name":"J1","path":"/","reference":"J1","symbol":"P"},
    {"name":"C1","path":"/","reference":"C1","symbol":"P"},
    {"name":"U1","path":"/a","reference":"U1","symbol":"U"},
    {"name":"U2","path":"/a","reference":"U2","symbol":"U"}
  ],
  "groups": [
    {"name":"VCC","labels":[{"text":"VCC"}],"pins":[{"part":"U1","pin":"14"},{"part":"U2","pin":"14"}]},
    {"name":"VCC_2","labels":[{"text":"VCC","path":"/"}],"pins":[{"part":"J1","pin":"1"},{"part":"C1","pin":"1"}]}
  ],
  "unconnected": [
    {"part":"U1","pin":"1","labels":[]},
    {"part":"U2","pin":"1","labels":[]}
  ],
  "renamed": [
    {"kind":"group","path":"/","from":"VCC","to":"VCC_2"}
  ],
  "warnings": [
    {"kind":"apart_from_global","sheet":"t","name":"VCC"}
  ]
}
