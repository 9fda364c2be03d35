{
  "parts": [
    {"name":"J1_left","path":"/left","reference":"J1","symbol":"J"},
    {"name":"J1_right","path":"/right","reference":"J1","symbol":"J"}
  ],
  "groups": [
    {"name":"N_J1_left_1","labels":[],"pins":[{"part":"J1_left","pin":"1"},{"part":"J1_left","pin":"2"}]},
    {"name":"N_J1_right_1","labels":[],"pins":[{"part":"J1_right","pin":"1"},{"part":"J1_right","pin":"2"}]}
  ],
  "unconnected": [
    {"part":"J1_left","pin":"3","labels":[{"text":"SPARE","path":"/left"}],"no_connect":true},
    {"part":"J1_left","pin":"4","labels":[]},
    {"part":"J1_right","pin":"3","labels":[{"text":"SPARE","path":"/right"}],"no_connect":true},
    {"part":"J1_right","pin":"4","labels":[]}
  ],
  "renamed": [
    {"kind":"part","path":"/left","from":"J1","to":"J1_left"},
    {"kind":"part","path":"/right","from":"J1","to":"J1_right"}
  ],
  "warnings": [
    {"kind":"loose_no_connect","sheet":"io","at":[1,-30]},
    {"kind":"unused_sheet","sheet":"old"}
  ]
}
