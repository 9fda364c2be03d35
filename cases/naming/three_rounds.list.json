{
  "parts": [
    {"name":"TP_1_2","path":"/","reference":"TP_100_A","symbol":"P"},
    {"name":"TP_100","path":"/","reference":"TP 100","symbol":"P"},
    {"name":"r1","path":"/","reference":"r1","symbol":"P"},
    {"name":"R1_3","path":"/","reference":"R1","symbol":"P"},
    {"name":"R1_2","path":"/","reference":"R1 2","symbol":"P"},
    {"name":"J1","path":"/","reference":"J1","symbol":"P"},
    {"name":"J2","path":"/","reference":"J2","symbol":"P"},
    {"name":"J3","path":"/","reference":"J3","symbol":"P"}
  ],
  "groups": [
    {"name":"RESE_2","labels":[{"text":"RESET_LOW","path":"/"}],"pins":[{"part":"TP_1_2","pin":"1"},{"part":"TP_100","pin":"1"}]},
    {"name":"RESET_","labels":[{"text":"RESET~","path":"/"}],"pins":[{"part":"r1","pin":"1"},{"part":"R1_3","pin":"1"}]},
    {"name":"n_j2_1","labels":[{"text":"n j2 1","path":"/"}],"pins":[{"part":"R1_2","pin":"1"},{"part":"J1","pin":"1"}]},
    {"name":"N_J2_2","labels":[],"pins":[{"part":"J2","pin":"1"},{"part":"J3","pin":"1"}]}
  ],
  "unconnected": [],
  "renamed": [
    {"kind":"part","path":"/","from":"TP_100_A","to":"TP_1_2"},
    {"kind":"part","path":"/","from":"TP 100","to":"TP_100"},
    {"kind":"part","path":"/","from":"R1","to":"R1_3"},
    {"kind":"part","path":"/","from":"R1 2","to":"R1_2"},
    {"kind":"group","path":"/","from":"RESET_LOW","to":"RESE_2"},
    {"kind":"group","path":"/","from":"RESET~","to":"RESET_"},
    {"kind":"group","path":"/","from":"n j2 1","to":"n_j2_1"}
  ],
  "warnings": []
}
