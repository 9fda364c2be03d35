{
  "parts": [
    {"name":"R10_ch_1","path":"/ch_1","reference":"R10","symbol":"P"},
    {"name":"C1_ch_1","path":"/ch_1","reference":"C1","symbol":"P"},
    {"name":"R10_c_10","path":"/ch_10","reference":"R10","symbol":"P"},
    {"name":"C1_ch_10","path":"/ch_10","reference":"C1","symbol":"P"},
    {"name":"R10_c_11","path":"/ch_11","reference":"R10","symbol":"P"},
    {"name":"C1_ch_11","path":"/ch_11","reference":"C1","symbol":"P"},
    {"name":"R10_c_12","path":"/ch_12","reference":"R10","symbol":"P"},
    {"name":"C1_ch_12","path":"/ch_12","reference":"C1","symbol":"P"},
    {"name":"R10_ch_2","path":"/ch_2","reference":"R10","symbol":"P"},
    {"name":"C1_ch_2","path":"/ch_2","reference":"C1","symbol":"P"},
    {"name":"R10_ch_3","path":"/ch_3","reference":"R10","symbol":"P"},
    {"name":"C1_ch_3","path":"/ch_3","reference":"C1","symbol":"P"},
    {"name":"R10_ch_4","path":"/ch_4","reference":"R10","symbol":"P"},
    {"name":"C1_ch_4","path":"/ch_4","reference":"C1","symbol":"P"},
    {"name":"R10_ch_5","path":"/ch_5","reference":"R10","symbol":"P"},
    {"name":"C1_ch_5","path":"/ch_5","reference":"C1","symbol":"P"},
    {"name":"R10_ch_6","path":"/ch_6","reference":"R10","symbol":"P"},
    {"name":"C1_ch_6","path":"/ch_6","reference":"C1","symbol":"P"},
    {"name":"R10_ch_7","path":"/ch_7","reference":"R10","symbol":"P"},
    {"name":"C1_ch_7","path":"/ch_7","reference":"C1","symbol":"P"},
    {"name":"R10_ch_8","path":"/ch_8","reference":"R10","symbol":"P"},
    {"name":"C1_ch_8","path":"/ch_8","reference":"C1","symbol":"P"},
    {"name":"R10_ch_9","path":"/ch_9","reference":"R10","symbol":"P"},
    {"name":"C1_ch_9","path":"/ch_9","reference":"C1","symbol":"P"}
  ],
  "groups": [
    {"name":"OUT_ch_1","labels":[{"text":"OUT","path":"/ch_1"}],"pins":[{"part":"R10_ch_1","pin":"1"},{"part":"C1_ch_1","pin":"1"}]},
    {"name":"OUT_c_10","labels":[{"text":"OUT","path":"/ch_10"}],"pins":[{"part":"R10_c_10","pin":"1"},{"part":"C1_ch_10","pin":"1"}]},
    {"name":"OUT_c_11","labels":[{"text":"OUT","path":"/ch_11"}],"pins":[{"part":"R10_c_11","pin":"1"},{"part":"C1_ch_11","pin":"1"}]},
    {"name":"OUT_c_12","labels":[{"text":"OUT","path":"/ch_12"}],"pins":[{"part":"R10_c_12","pin":"1"},{"part":"C1_ch_12","pin":"1"}]},
    {"name":"OUT_ch_2","labels":[{"text":"OUT","path":"/ch_2"}],"pins":[{"part":"R10_ch_2","pin":"1"},{"part":"C1_ch_2","pin":"1"}]},
    {"name":"OUT_ch_3","labels":[{"text":"OUT","path":"/ch_3"}],"pins":[{"part":"R10_ch_3","pin":"1"},{"part":"C1_ch_3","pin":"1"}]},
    {"name":"OUT_ch_4","labels":[{"text":"OUT","path":"/ch_4"}],"pins":[{"part":"R10_ch_4","pin":"1"},{"part":"C1_ch_4","pin":"1"}]},
    {"name":"OUT_ch_5","labels":[{"text":"OUT","path":"/ch_5"}],"pins":[{"part":"R10_ch_5","pin":"1"},{"part":"C1_ch_5","pin":"1"}]},
    {"name":"OUT_ch_6","labels":[{"text":"OUT","path":"/ch_6"}],"pins":[{"part":"R10_ch_6","pin":"1"},{"part":"C1_ch_6","pin":"1"}]},
    {"name":"OUT_ch_7","labels":[{"text":"OUT","path":"/ch_7"}],"pins":[{"part":"R10_ch_7","pin":"1"},{"part":"C1_ch_7","pin":"1"}]},
    {"name":"OUT_ch_8","labels":[{"text":"OUT","path":"/ch_8"}],"pins":[{"part":"R10_ch_8","pin":"1"},{"part":"C1_ch_8","pin":"1"}]},
    {"name":"OUT_ch_9","labels":[{"text":"OUT","path":"/ch_9"}],"pins":[{"part":"R10_ch_9","pin":"1"},{"part":"C1_ch_9","pin":"1"}]}
  ],
  "unconnected": [],
  "renamed": [
    {"kind":"part","path":"/ch_1","from":"R10","to":"R10_ch_1"},
    {"kind":"part","path":"/ch_1","from":"C1","to":"C1_ch_1"},
    {"kind":"part","path":"/ch_10","from":"R10","to":"R10_c_10"},
    {"kind":"part","path":"/ch_10","from":"C1","to":"C1_ch_10"},
    {"kind":"part","path":"/ch_11","from":"R10","to":"R10_c_11"},
    {"kind":"part","path":"/ch_11","from":"C1","to":"C1_ch_11"},
    {"kind":"part","path":"/ch_12","from":"R10","to":"R10_c_12"},
    {"kind":"part","path":"/ch_12","from":"C1","to":"C1_ch_12"},
    {"kind":"part","path":"/ch_2","from":"R10","to":"R10_ch_2"},
    {"kind":"part","path":"/ch_2","from":"C1","to":"C1_ch_2"},
    {"kind":"part","path":"/ch_3","from":"R10","to":"R10_ch_3"},
    {"kind":"part","path":"/ch_3","from":"C1","to":"C1_ch_3"},
    {"kind":"part","path":"/ch_4","from":"R10","to":"R10_ch_4"},
    {"kind":"part","path":"/ch_4","from":"C1","to":"C1_ch_4"},
    {"kind":"part","path":"/ch_5","from":"R10","to":"R10_ch_5"},
    {"kind":"part","path":"/ch_5","from":"C1","to":"C1_ch_5"},
    {"kind":"part","path":"/ch_6","from":"R10","to":"R10_ch_6"},
    {"kind":"part","path":"/ch_6","from":"C1","to":"C1_ch_6"},
    {"kind":"part","path":"/ch_7","from":"R10","to":"R10_ch_7"},
    {"kind":"part","path":"/ch_7","from":"C1","to":"C1_ch_7"},
    {"kind":"part","path":"/ch_8","from":"R10","to":"R10_ch_8"},
    {"kind":"part","path":"/ch_8","from":"C1","to":"C1_ch_8"},
    {"kind":"part","path":"/ch_9","from":"R10","to":"R10_ch_9"},
    {"kind":"part","path":"/ch_9","from":"C1","to":"C1_ch_9"},
    {"kind":"group","path":"/ch_1","from":"OUT","to":"OUT_ch_1"},
    {"kind":"group","path":"/ch_10","from":"OUT","to":"OUT_c_10"},
    {"kind":"group","path":"/ch_11","from":"OUT","to":"OUT_c_11"},
    {"kind":"group","path":"/ch_12","from":"OUT","to":"OUT_c_12"},
    {"kind":"group","path":"/ch_2","from":"OUT","to":"OUT_ch_2"},
    {"kind":"group","path":"/ch_3","from":"OUT","to":"OUT_ch_3"},
    {"kind":"group","path":"/ch_4","from":"OUT","to":"OUT_ch_4"},
    {"kind":"group","path":"/ch_5","from":"OUT","to":"OUT_ch_5"},
    {"kind":"group","path":"/ch_6","from":"OUT","to":"OUT_ch_6"},
    {"kind":"group","path":"/ch_7","from":"OUT","to":"OUT_ch_7"},
    {"kind":"group","path":"/ch_8","from":"OUT","to":"OUT_ch_8"},
    {"kind":"group","path":"/ch_9","from":"OUT","to":"OUT_ch_9"}
  ],
  "warnings": []
}
