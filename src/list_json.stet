// Writes the list as JSON with a line for each entry, so that it can be searched and compared by
// lines.

import json { Json }
import ./netlist { Netlist }

pub fn encode(list: Netlist) -> Text {
  var out = "\{"
  add_section(edit out, "parts", list.parts, end: ",")
  add_section(edit out, "groups", list.groups, end: ",")
  add_section(edit out, "unconnected", list.unconnected, end: ",")
  add_section(edit out, "renamed", list.renamed, end: ",")
  add_section(edit out, "warnings", list.warnings, end: "\n}\n")
  out
}

fn add_section<T: Json>(edit out: Text, name: Str, entries: [T], end: Str) {
  out.add("\n  \"{name}\": [")
  for at, entry in entries {
    out.add(if at == 0 { "\n    " } else { ",\n    " })
    json.encode_to(entry, edit out)
  }

  out.add(if entries.is_empty() { "]" } else { "\n  ]" })
  out.add(end)
}
