// The flat list that the layout tool gets: parts, groups of connected pins, and what to check.

import json { Json }
import ./board { Board }
import ./drawing { Drawing }
import ./findings { Warning }
import ./groups
import ./names { MaxLength, Name, Wish }

pub data Netlist {
  parts: List<Part>,
  groups: List<Group>,
  unconnected: List<Pin>,
  renamed: List<Rename>,
  warnings: List<Warning>,
}

// `reference` is what the drawing calls the part, and `path` is the copy of the sheet that it's on.
pub data Part is Json {
  name: Text,
  path: Text,
  reference: Text,
  symbol: Text,
  value: Text?,
  footprint: Text?,
}

pub data Group is Json { name: Text, pins: List<Pin> }
pub data Pin is Json { part: Text, pin: Text }
pub data Rename is Json { kind: NameKind, path: Text, from: Text, to: Text }
pub type NameKind = part | group

pub Rename is Shown {
  fn text(self) -> LogLine { "renamed {@kind.name} {@from} in {@path} to {@to}" }
}

pub fn Netlist.of(source: Drawing, max_length: MaxLength) -> Netlist {
  whole = Board.of(source)
  parts = name_parts(whole.parts, max_length)
  pins = whole.pins.map(pin => Pin { part: parts[pin.part].name, pin: pin.number })

  grouping = groups.group_pins(whole.pins.map(pin => pin.net))
  group_wishes = grouping.groups.map(members => wish_after_pin(pins[members[0]]))
  var named = List<Group>()
  for at, name in names.assign(group_wishes, max_length) {
    named.push(Group { name, pins: grouping.groups[at].map(pin => pins[pin]) })
  }

  Netlist {
    parts,
    groups: named,
    unconnected: grouping.unconnected.map(pin => pins[pin]),
    renamed: parts.filter_map(part => rename(:part, part.path, part.reference, part.name)),
    warnings: whole.warnings,
  }
}

fn name_parts(parts: [board.Part], max_length: MaxLength) -> List<Part> {
  chosen = names.assign(wishes(parts.map(part => (part.reference, part.path))), max_length)
  List.filled_by(parts.size, at => {
    board.Part { path, reference, drawn } = parts[at]
    Part {
      name: chosen[at],
      path,
      reference,
      symbol: drawn.symbol,
      value: drawn.value,
      footprint: drawn.footprint,
    }
  })
}

// Takes drawn names with their paths. One that occurs more than once asks for its path too, so R1
// in /left/filter becomes R1_left_filter. The path goes last, as shortening cuts from the end.
fn wishes(drawn: [(Name, Text)]) -> List<Wish> {
  var uses = Map<Text, Int>()
  for (name, _) in drawn { uses.increment(name) }

  drawn.map(((name, path)) => {
    if uses[name] == 1 or path == "/" {
      Wish { name, is_drawn: true }
    } else {
      Wish { name: name + path.replace("/", "_"), is_drawn: false }
    }
  })
}

fn wish_after_pin(pin: Pin) -> Wish { Wish { name: "N_{pin.part}_{pin.pin}", is_drawn: false } }

fn rename(kind: NameKind, path: Str, from: Str, to: Str) -> Rename? {
  if from == to { none } else { Rename { kind, path, from, to } }
}

// Writes JSON with a line for each entry, so that it can be searched and compared by lines.
pub fn Netlist.to_json(self) -> Text {
  sections = [
    section("parts", @parts),
    section("groups", @groups),
    section("unconnected", @unconnected),
    section("renamed", @renamed),
    section("warnings", @warnings),
  ]
  "\{\n{sections.join(",\n")}\n}\n"
}

fn section<T: Json>(name: Str, entries: [T]) -> Text {
  if entries.is_empty() { return "  \"{name}\": []" }

  lines = entries.map(entry => "    {json.encode(entry)}")
  "  \"{name}\": [\n{lines.join(",\n")}\n  ]"
}
