{
  "parts": [
    {"name":"J1","path":"/","reference":"J1","symbol":"P"},
    {"name":"J2","path":"/","reference":"J2","symbol":"P"},
    {"name":"U1","path":"/","reference":"U1","symbol":"P"}
  ],
  "groups": [
    {"name":"N_J1_1","labels":[],"pins":[{"part":"J1","pin":"1"},{"part":"J2","pin":"1"},{"part":"U1","pin":"1"}]}
  ],
  "unconnected": [],
  "renamed": [],
  "warnings": [
    {"kind":"connected_no_connect","name":"U1/1"}
  ]
}
