{
  "parts": [
    {"name":"J1","path":"/","reference":"J1","symbol":"P"},
    {"name":"J2","path":"/","reference":"J2","symbol":"P"},
    {"name":"RN1","path":"/","reference":"RN1","gates":[{"name":"RN1A","path":"/","symbol":"R"},{"name":"RN1B","path":"/","symbol":"RB"}]},
    {"name":"R1","path":"/","reference":"R1","symbol":"R"},
    {"name":"RV1","path":"/","reference":"RV1","symbol":"POT"}
  ],
  "groups": [
    {"name":"A","labels":[{"text":"A","path":"/"}],"pins":[{"part":"RN1","pin":"3"},{"part":"RN1","pin":"4"}]},
    {"name":"N_J1_1","labels":[],"pins":[{"part":"J1","pin":"1"},{"part":"J2","pin":"1"},{"part":"R1","pin":"1"},{"part":"R1","pin":"2"}]},
    {"name":"N_RV1_2","labels":[],"pins":[{"part":"RV1","pin":"2"},{"part":"RV1","pin":"3"}]}
  ],
  "unconnected": [
    {"part":"RN1","pin":"1","labels":[]},
    {"part":"RN1","pin":"2","labels":[]},
    {"part":"RV1","pin":"1","labels":[]}
  ],
  "renamed": [],
  "warnings": [
    {"kind":"shorted_part","name":"R1"},
    {"kind":"shorted_part","name":"RN1"}
  ]
}
