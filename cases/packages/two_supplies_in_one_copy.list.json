{
  "parts": [
    {"name":"U1_left","path":"/left","reference":"U1","gates":[{"name":"U1A","path":"/left","symbol":"A"},{"name":"U1B","path":"/left","symbol":"B"}]},
    {"name":"U1_right","path":"/right","reference":"U1","gates":[{"name":"U1A","path":"/right","symbol":"A"},{"name":"U1B","path":"/right","symbol":"B"}]}
  ],
  "groups": [
    {"name":"+12V","labels":[{"text":"+12V"},{"text":"+5V"},{"text":"VA","path":"/left"},{"text":"VA","path":"/right"},{"text":"VB","path":"/left"},{"text":"VB","path":"/right"}],"pins":[{"part":"U1_left","pin":"8"},{"part":"U1_right","pin":"8"}]}
  ],
  "unconnected": [
    {"part":"U1_left","pin":"1","labels":[]},
    {"part":"U1_left","pin":"7","labels":[]},
    {"part":"U1_right","pin":"1","labels":[]},
    {"part":"U1_right","pin":"7","labels":[]}
  ],
  "renamed": [
    {"kind":"part","path":"/left","from":"U1","to":"U1_left"},
    {"kind":"part","path":"/right","from":"U1","to":"U1_right"}
  ],
  "warnings": [
    {"kind":"joined_globals","name":"+12V, +5V"},
    {"kind":"joined_by_pin","name":"U1_right/8"}
  ]
}
