{
  "parts": [
    {"name":"J1","path":"/","reference":"J1","symbol":"J"},
    {"name":"R1","path":"/","reference":"R1","symbol":"R"}
  ],
  "groups": [
    {"name":"N_J1_1","labels":[],"pins":[{"part":"J1","pin":"1"},{"part":"R1","pin":"1"}]}
  ],
  "unconnected": [
    {"part":"J1","pin":"2","labels":[],"no_connect":true},
    {"part":"J1","pin":"3","labels":[]},
    {"part":"J1","pin":"4","labels":[],"no_connect":true},
    {"part":"R1","pin":"2","labels":[]}
  ],
  "renamed": [],
  "warnings": []
}
