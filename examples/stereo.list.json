{
  "parts": [
    {"name":"J1","path":"/","reference":"J1","symbol":"JACK","footprint":"TRS-3.5"},
    {"name":"R1_left","path":"/left","reference":"R1","symbol":"R","value":"10k"},
    {"name":"R2_left","path":"/left","reference":"R2","symbol":"R","value":"1k"},
    {"name":"R1_right","path":"/right","reference":"R1","symbol":"R","value":"10k"},
    {"name":"R2_right","path":"/right","reference":"R2","symbol":"R","value":"1k"}
  ],
  "groups": [
    {"name":"GND","labels":[{"text":"GND"}],"pins":[{"part":"J1","pin":"3"},{"part":"R2_left","pin":"2"},{"part":"R2_right","pin":"2"}]},
    {"name":"CH0","labels":[{"text":"CH0","path":"/"},{"text":"IN","path":"/left"}],"pins":[{"part":"J1","pin":"1"},{"part":"R1_left","pin":"1"}]},
    {"name":"CH1","labels":[{"text":"CH1","path":"/"},{"text":"IN","path":"/right"}],"pins":[{"part":"J1","pin":"2"},{"part":"R1_right","pin":"1"}]},
    {"name":"MID_left","labels":[{"text":"MID","path":"/left"}],"pins":[{"part":"R1_left","pin":"2"},{"part":"R2_left","pin":"1"}]},
    {"name":"MID_right","labels":[{"text":"MID","path":"/right"}],"pins":[{"part":"R1_right","pin":"2"},{"part":"R2_right","pin":"1"}]}
  ],
  "unconnected": [],
  "renamed": [
    {"kind":"part","path":"/left","from":"R1","to":"R1_left"},
    {"kind":"part","path":"/left","from":"R2","to":"R2_left"},
    {"kind":"part","path":"/right","from":"R1","to":"R1_right"},
    {"kind":"part","path":"/right","from":"R2","to":"R2_right"},
    {"kind":"group","path":"/left","from":"MID","to":"MID_left"},
    {"kind":"group","path":"/right","from":"MID","to":"MID_right"}
  ],
  "warnings": [
    {"kind":"dangling_wire","sheet":"divider","at":[50,0]}
  ]
}
