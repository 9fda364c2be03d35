{
  "parts": [
    {"name":"J1","path":"/","reference":"J1","symbol":"P"},
    {"name":"J2","path":"/","reference":"J2","symbol":"P"},
    {"name":"J3","path":"/","reference":"J3","symbol":"P"},
    {"name":"J4","path":"/","reference":"J4","symbol":"P"},
    {"name":"J5","path":"/","reference":"J5","symbol":"P"},
    {"name":"J6","path":"/","reference":"J6","symbol":"P"}
  ],
  "groups": [
    {"name":"D0","labels":[{"text":"D0","path":"/"},{"text":"D8","path":"/"}],"pins":[{"part":"J1","pin":"1"},{"part":"J2","pin":"1"}]},
    {"name":"D1","labels":[{"text":"D1","path":"/"},{"text":"D9","path":"/"}],"pins":[{"part":"J5","pin":"1"},{"part":"J6","pin":"1"}]},
    {"name":"N_J3_1","labels":[],"pins":[{"part":"J3","pin":"1"},{"part":"J4","pin":"1"}]}
  ],
  "unconnected": [],
  "renamed": [],
  "warnings": [
    {"kind":"dangling_bus","sheet":"t","at":[0,20]},
    {"kind":"doubtful_crossing","sheet":"t","at":[0,0]},
    {"kind":"joined_taps","sheet":"t","at":[0,20]}
  ]
}
