{
  "parts": [
    {"name":"J1","path":"/","reference":"J1","symbol":"P"},
    {"name":"J2","path":"/","reference":"J2","symbol":"P"},
    {"name":"U1","path":"/mem","reference":"U1","symbol":"U"}
  ],
  "groups": [
    {"name":"D0","labels":[{"text":"D0","path":"/"},{"text":"A10","path":"/mem"}],"pins":[{"part":"J1","pin":"1"},{"part":"U1","pin":"2"}]},
    {"name":"D1","labels":[{"text":"D1","path":"/"},{"text":"A9","path":"/mem"}],"pins":[{"part":"J2","pin":"1"},{"part":"U1","pin":"1"}]}
  ],
  "unconnected": [
    {"part":"U1","pin":"3","labels":[]}
  ],
  "renamed": [],
  "warnings": []
}
