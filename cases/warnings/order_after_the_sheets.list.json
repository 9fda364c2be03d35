{
  "parts": [
    {"name":"R1","path":"/","reference":"R1","symbol":"R"},
    {"name":"U1","path":"/a","reference":"U1","symbol":"U"}
  ],
  "groups": [
    {"name":"D0","labels":[{"text":"D0","path":"/"},{"text":"VCC","path":"/"}],"pins":[{"part":"R1","pin":"1"},{"part":"R1","pin":"2"}]}
  ],
  "unconnected": [
    {"part":"U1","pin":"1","labels":[{"text":"A"},{"text":"B"}]},
    {"part":"U1","pin":"14","labels":[{"text":"VCC"}]}
  ],
  "renamed": [],
  "warnings": [
    {"kind":"loose_no_connect","sheet":"t","at":[50,50]},
    {"kind":"joined_globals","name":"A, B"},
    {"kind":"connected_no_connect","name":"R1/2"},
    {"kind":"apart_from_global","sheet":"t","name":"VCC"},
    {"kind":"shorted_part","name":"R1"},
    {"kind":"joined_taps","sheet":"t","at":[0,0]}
  ]
}
