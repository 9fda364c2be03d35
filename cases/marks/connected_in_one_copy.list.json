{
  "parts": [
    {"name":"J1","path":"/","reference":"J1","symbol":"P"},
    {"name":"U2","path":"/","reference":"U2","symbol":"S"},
    {"name":"U1_a","path":"/a","reference":"U1","symbol":"P"},
    {"name":"U1_b","path":"/b","reference":"U1","symbol":"P"}
  ],
  "groups": [
    {"name":"X","labels":[{"text":"X","path":"/b"}],"pins":[{"part":"J1","pin":"1"},{"part":"U1_b","pin":"1"}]},
    {"name":"N_U2_1","labels":[],"pins":[{"part":"U2","pin":"1"},{"part":"U2","pin":"2"}]}
  ],
  "unconnected": [
    {"part":"U1_a","pin":"1","labels":[{"text":"X","path":"/a"}],"no_connect":true}
  ],
  "renamed": [
    {"kind":"part","path":"/a","from":"U1","to":"U1_a"},
    {"kind":"part","path":"/b","from":"U1","to":"U1_b"}
  ],
  "warnings": [
    {"kind":"connected_no_connect","name":"U1_b/1"},
    {"kind":"connected_no_connect","name":"U2/1"},
    {"kind":"connected_no_connect","name":"U2/2"}
  ]
}
