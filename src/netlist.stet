// The flat list that the layout tool gets: parts, groups of connected pins, and what to check.

import json { Json }
import ./circuit { Circuit }
import ./drawing { Drawing }
import ./findings { Problem, Warning }
import ./groups
import ./names { MaxLength, Wish }

pub data Netlist {
  parts: List<Part>,
  groups: List<Group>,
  unconnected: List<Pin>,
  renamed: List<Rename>,
  warnings: List<Warning>,
}

// `reference` is what the drawing calls the part.
pub data Part is Json { name: Text, reference: Text, symbol: Text, value: Text?, footprint: Text? }
pub data Group is Json { name: Text, pins: List<Pin> }
pub data Pin is Json { part: Text, pin: Text }
pub data Rename is Json { kind: NameKind, from: Text, to: Text }
pub type NameKind = part | group

pub Rename is Shown {
  fn text(self) -> LogLine { "renamed {@kind.name} {@from} to {@to}" }
}

pub fn Netlist.of(source: Drawing, max_length: MaxLength) -> Netlist {
  sheet = source.sheets.get(source.top) else fail Problem.unknown_top(source.top)
  top = Circuit.of(source.top, sheet, source.symbols)

  part_wishes = sheet.parts.map((name, _) => Wish { name, is_drawn: true })
  var parts = List<Part>(), renamed = List<Rename>()
  for at, name in names.assign(part_wishes, max_length) {
    reference = sheet.parts.key_at(at)
    part = sheet.parts.value_at(at)
    parts.push(Part {
      name,
      reference,
      symbol: part.symbol,
      value: part.value,
      footprint: part.footprint,
    })

    if name != reference {
      renamed.push(Rename { kind: :part, from: reference, to: name })
    }
  }

  pins = top.pins.map(pin => Pin { part: parts[pin.part].name, pin: pin.number })
  grouping = groups.group_pins(top.pins.map(pin => pin.node))
  group_wishes = grouping.groups.map(members => wish_after_pin(pins[members[0]]))
  var named = List<Group>()
  for at, name in names.assign(group_wishes, max_length) {
    named.push(Group { name, pins: grouping.groups[at].map(pin => pins[pin]) })
  }

  unconnected = grouping.unconnected.map(pin => pins[pin])
  Netlist { parts, groups: named, unconnected, renamed, warnings: top.warnings }
}

fn wish_after_pin(pin: Pin) -> Wish { Wish { name: "N_{pin.part}_{pin.pin}", is_drawn: false } }

// Writes JSON with a line for each entry, so that it can be searched and compared by lines.
pub fn Netlist.to_json(self) -> Text {
  sections = [
    section("parts", @parts),
    section("groups", @groups),
    section("unconnected", @unconnected),
    section("renamed", @renamed),
    section("warnings", @warnings),
  ]
  "\{\n{sections.join(",\n")}\n}\n"
}

fn section<T: Json>(name: Str, entries: [T]) -> Text {
  if entries.is_empty() { return "  \"{name}\": []" }

  lines = entries.map(entry => "    {json.encode(entry)}")
  "  \"{name}\": [\n{lines.join(",\n")}\n  ]"
}
