{
  "parts": [
    {"name":"J1","path":"/","reference":"J1","symbol":"P"},
    {"name":"J2","path":"/","reference":"J2","symbol":"P"},
    {"name":"J3","path":"/","reference":"J3","symbol":"P"},
    {"name":"J4","path":"/a","reference":"J4","symbol":"P"}
  ],
  "groups": [],
  "unconnected": [
    {"part":"J1","pin":"1","labels":[]},
    {"part":"J2","pin":"1","labels":[{"text":"VCC","path":"/"}]},
    {"part":"J3","pin":"1","labels":[{"text":"GND"},{"text":"VCC"}]},
    {"part":"J4","pin":"1","labels":[{"text":"OUT","path":"/a"}]}
  ],
  "renamed": [],
  "warnings": [
    {"kind":"unused_sheet","sheet":"old"},
    {"kind":"dangling_wire","sheet":"t","at":[10,0]},
    {"kind":"dangling_bus","sheet":"t","at":[20,60]},
    {"kind":"doubtful_crossing","sheet":"t","at":[10,20]},
    {"kind":"doubtful_junction","sheet":"t","at":[10,45]},
    {"kind":"empty_line","sheet":"t","at":[5,5]},
    {"kind":"stray_dot","sheet":"t","at":[50,50]},
    {"kind":"unknown_tap","sheet":"t","at":[10,60]},
    {"kind":"loose_label","sheet":"t","at":[70,70],"name":"LOST"},
    {"kind":"local_and_global","sheet":"t","name":"VCC"},
    {"kind":"joined_members","sheet":"t","name":"D0, D1"},
    {"kind":"pin_without_port","sheet":"t","name":"a/IN"},
    {"kind":"port_without_pin","sheet":"t","name":"a/OUT"},
    {"kind":"loose_no_connect","sheet":"t","at":[60,60]},
    {"kind":"joined_globals","name":"GND, VCC"}
  ]
}
