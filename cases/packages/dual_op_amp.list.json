{
  "parts": [
    {"name":"U1","path":"/","reference":"U1","gates":[{"name":"U1A","path":"/","symbol":"A"},{"name":"U1B","path":"/","symbol":"B"}],"value":"TL072","footprint":"SO-8"},
    {"name":"C1","path":"/","reference":"C1","symbol":"C"}
  ],
  "groups": [
    {"name":"V+","labels":[{"text":"V+"}],"pins":[{"part":"U1","pin":"8"},{"part":"C1","pin":"1"}]},
    {"name":"V-","labels":[{"text":"V-"}],"pins":[{"part":"U1","pin":"4"},{"part":"C1","pin":"2"}]},
    {"name":"N_U1_1","labels":[],"pins":[{"part":"U1","pin":"1"},{"part":"U1","pin":"5"}]}
  ],
  "unconnected": [
    {"part":"U1","pin":"2","labels":[]},
    {"part":"U1","pin":"3","labels":[]},
    {"part":"U1","pin":"7","labels":[]},
    {"part":"U1","pin":"6","labels":[]}
  ],
  "renamed": [],
  "warnings": []
}
