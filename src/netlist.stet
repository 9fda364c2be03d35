// The flat list that the layout tool gets: parts, groups of connected pins, and what to check.

import json { Json }
import ./board { Board }
import ./drawing { Drawing }
import ./findings { Warning }
import ./groups
import ./names { MaxLength, Name, Wish }

pub data Netlist {
  parts: List<Part>,
  groups: List<Group>,
  unconnected: List<UnconnectedPin>,
  renamed: List<Rename>,
  warnings: List<Warning>,
}

// `reference` is what the drawing calls the part, and `path` is the copy of the sheet that it's on.
pub data Part is Json {
  name: Text,
  path: Text,
  reference: Text,
  symbol: Text,
  value: Text?,
  footprint: Text?,
}

// The first label is the one that the group is named after.
pub data Group is Json { name: Text, labels: List<Label>, pins: List<Pin> }
pub data Pin is Json { part: Text, pin: Text }
pub data UnconnectedPin is Json { part: Text, pin: Text, labels: List<Label> }

// A global label has no path, here or in a Rename.
pub data Label { text: Name, path: Text? }
pub data Rename is Json { kind: NameKind, path: Text?, from: Text, to: Text }
pub type NameKind = part | group

pub Rename is Shown {
  fn text(self) -> LogLine {
    path = @path else return "renamed {@kind.name} {@from} to {@to}"
    "renamed {@kind.name} {@from} in {path} to {@to}"
  }
}

pub fn Netlist.of(source: Drawing, max_length: MaxLength) -> Netlist {
  whole = Board.of(source)
  parts = name_parts(whole.parts, max_length)
  pins = whole.pins.map(pin => Pin { part: parts[pin.part].name, pin: pin.number })

  labels = whole.labels.group_by(label => label.net)
  var grouping = groups.group_pins(whole.pins.map(pin => pin.net))

  // The groups follow their best labels' order, with the unlabeled ones last.
  grouping.groups.sort_by(members => labels.position(whole.pins[members[0]].net) else labels.size)
  unnamed = grouping.groups.map(members => {
    Group {
      name: "",
      labels: labels_on(whole.pins[members[0]].net, labels),
      pins: members.map(pin => pins[pin]),
    }
  })

  named = name_groups(unnamed, max_length)

  unconnected = grouping.unconnected.map(at => {
    UnconnectedPin {
      part: pins[at].part,
      pin: pins[at].pin,
      labels: labels_on(whole.pins[at].net, labels),
    }
  })

  Netlist {
    parts,
    groups: named,
    unconnected,
    renamed: renames(parts, named),
    warnings: whole.warnings,
  }
}

fn labels_on(net: Size, by_net: Map<Size, List<board.Label>>) -> List<Label> {
  labels = by_net.get(net) else return []
  labels.map(label => Label { text: label.text, path: label.path })
}

fn name_parts(parts: [board.Part], max_length: MaxLength) -> List<Part> {
  uses = count_uses(parts.map(part => part.reference))
  chosen = names.assign(parts.map(part => wish_for(part.reference, part.path, uses)), max_length)
  List.filled_by(parts.size, at => {
    board.Part { path, reference, drawn } = parts[at]
    Part {
      name: chosen[at],
      path,
      reference,
      symbol: drawn.symbol,
      value: drawn.value,
      footprint: drawn.footprint,
    }
  })
}

fn name_groups(take unnamed: List<Group>, max_length: MaxLength) -> List<Group> {
  uses = count_uses(unnamed.filter_map(group => group.labels.first()?.text))
  wishes = unnamed.map(group => {
    if group.labels.first() is some(label) {
      wish_for(label.text, label.path, uses)
    } else {
      Wish { name: "N_{group.pins[0].part}_{group.pins[0].pin}", is_drawn: false }
    }
  })

  for at, name in names.assign(wishes, max_length) { unnamed[at].name = name }

  unnamed
}

fn count_uses(drawn: [Name]) -> Map<Text, Int> {
  var uses = Map<Text, Int>()
  for name in drawn { uses.increment(name) }

  uses
}

// A name that's wanted more than once gets its path too, so R1 in /left/filter becomes
// R1_left_filter. The path goes last, since shortening cuts from the end.
fn wish_for(name: Name, path: Str?, uses: Map<Text, Int>) -> Wish {
  if uses[name] > 1 and path is some(below) and below != "/" {
    Wish { name: name + below.replace("/", "_"), is_drawn: false }
  } else {
    Wish { name, is_drawn: true }
  }
}

fn renames(parts: [Part], named: [Group]) -> List<Rename> {
  // Every name that isn't the drawn one is reported.
  claim every part in parts {
    part.name == part.reference
      or result.has(Rename { kind: :part, path: part.path, from: part.reference, to: part.name })
  }

  claim every group in named {
    if group.labels.first() is some(label) and group.name != label.text {
      result.has(Rename { kind: :group, path: label.path, from: label.text, to: group.name })
    }
  }

  var changed = List<Rename>()
  for part in parts {
    if part.name != part.reference {
      changed.push(Rename { kind: :part, path: part.path, from: part.reference, to: part.name })
    }
  }

  for group in named {
    if group.labels.first() is some(label) and group.name != label.text {
      changed.push(Rename { kind: :group, path: label.path, from: label.text, to: group.name })
    }
  }

  changed
}

// Writes JSON with a line for each entry, so that it can be searched and compared by lines.
pub fn Netlist.to_json(self) -> Text {
  sections = [
    section("parts", @parts),
    section("groups", @groups),
    section("unconnected", @unconnected),
    section("renamed", @renamed),
    section("warnings", @warnings),
  ]
  "\{\n{sections.join(",\n")}\n}\n"
}

fn section<T: Json>(name: Str, entries: [T]) -> Text {
  if entries.is_empty() { return "  \"{name}\": []" }

  lines = entries.map(entry => "    {json.encode(entry)}")
  "  \"{name}\": [\n{lines.join(",\n")}\n  ]"
}
