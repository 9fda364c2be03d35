{
  "parts": [
    {"name":"C1_a","path":"/a","reference":"C1","symbol":"R"},
    {"name":"J1_a","path":"/a","reference":"J1","symbol":"P"},
    {"name":"C1_b","path":"/b","reference":"C1","symbol":"R"},
    {"name":"J1_b","path":"/b","reference":"J1","symbol":"P"},
    {"name":"C1_c","path":"/c","reference":"C1","symbol":"R"},
    {"name":"J1_c","path":"/c","reference":"J1","symbol":"P"}
  ],
  "groups": [
    {"name":"GND","labels":[{"text":"GND"},{"text":"GND","path":"/a"},{"text":"GND","path":"/b"},{"text":"GND","path":"/c"}],"pins":[{"part":"C1_a","pin":"2"},{"part":"C1_b","pin":"2"},{"part":"C1_c","pin":"2"}]}
  ],
  "unconnected": [
    {"part":"C1_a","pin":"1","labels":[{"text":"VCC"},{"text":"VCC","path":"/a"}]},
    {"part":"J1_a","pin":"1","labels":[{"text":"EN","path":"/a"}]},
    {"part":"C1_b","pin":"1","labels":[{"text":"VCC","path":"/b"}]},
    {"part":"J1_b","pin":"1","labels":[{"text":"EN","path":"/b"}]},
    {"part":"C1_c","pin":"1","labels":[{"text":"VCC","path":"/c"}]},
    {"part":"J1_c","pin":"1","labels":[{"text":"EN","path":"/c"}]}
  ],
  "renamed": [
    {"kind":"part","path":"/a","from":"C1","to":"C1_a"},
    {"kind":"part","path":"/a","from":"J1","to":"J1_a"},
    {"kind":"part","path":"/b","from":"C1","to":"C1_b"},
    {"kind":"part","path":"/b","from":"J1","to":"J1_b"},
    {"kind":"part","path":"/c","from":"C1","to":"C1_c"},
    {"kind":"part","path":"/c","from":"J1","to":"J1_c"}
  ],
  "warnings": [
    {"kind":"unused_sheet","sheet":"spare"},
    {"kind":"apart_from_global","sheet":"s","name":"VCC"}
  ]
}
