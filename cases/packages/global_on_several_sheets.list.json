{
  "parts": [
    {"name":"U1","reference":"U1","gates":[{"name":"U1B","path":"/","symbol":"B"},{"name":"U1G","path":"/power","symbol":"PWR"},{"name":"U1A","path":"/clock","symbol":"A"}],"value":"74HC04","footprint":"DIP-14"},
    {"name":"C1","path":"/power","reference":"C1","symbol":"C"},
    {"name":"U1_io","path":"/io","reference":"U1","gates":[{"name":"U1A","path":"/io","symbol":"A"}]}
  ],
  "groups": [
    {"name":"CLK","labels":[{"text":"CLK"}],"pins":[{"part":"U1","pin":"3"},{"part":"U1","pin":"2"}]},
    {"name":"N_C1_1","labels":[],"pins":[{"part":"C1","pin":"1"},{"part":"U1","pin":"14"}]}
  ],
  "unconnected": [
    {"part":"U1","pin":"4","labels":[]},
    {"part":"C1","pin":"2","labels":[]},
    {"part":"U1","pin":"7","labels":[{"text":"GND"}]},
    {"part":"U1","pin":"1","labels":[]},
    {"part":"U1_io","pin":"1","labels":[]},
    {"part":"U1_io","pin":"2","labels":[]}
  ],
  "renamed": [
    {"kind":"part","path":"/io","from":"U1","to":"U1_io"}
  ],
  "warnings": [
    {"kind":"unused_sheet","sheet":"old"}
  ]
}
