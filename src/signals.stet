// Follows the labels and bundles of one sheet. What leaves the sheet is left for the board to
// connect.

import ./bundles { Bundle }
import ./drawing { Scope, Sheet }
import ./findings { Problem }
import ./geometry { Point }
import ./links { Link }
import ./names { Name }
import ./wiring { Wiring }

// A label or a subsheet's pin, which gives a name to what it touches. A bundle's name is for
// a bus, and any other is for a wire.
pub data Tag { text: Name, bundle: Bundle?, at: Point, role: Role }
pub type Role = label(Scope) | subsheet_pin(subsheet: Size)

pub fn tags_of(sheet_name: Str, sheet: Sheet) -> List<Tag> {
  var tags = sheet.labels.map(label => Tag(sheet_name, label.text, label.at, :label(label.scope)))
  for subsheet in 0..sheet.subsheets.size {
    for text, at in sheet.subsheets.value_at(subsheet).pins {
      tags.push(Tag(sheet_name, text, at, :subsheet_pin(subsheet)))
    }
  }

  tags
}

fn Tag.new(sheet_name: Str, text: Name, at: Point, role: Role) -> Tag {
  bundle = bundles.parse(text) catch _ { fail Problem.malformed_bundle(sheet_name, text) }
  Tag { text, bundle, at, role }
}

// The node that each name stands for.
pub type Table = Map<Name, Size>

// A sheet's names, with a table for each scope. A port's name is a local name too.
pub data Signals { locals: Table, ports: Table, globals: Table, subsheet_pins: List<Table> }

pub fn Signals.renumbered(self, new_node: fn(Size) -> Size) -> Signals {
  Signals {
    locals: renumber(@locals, new_node),
    ports: renumber(@ports, new_node),
    globals: renumber(@globals, new_node),
    subsheet_pins: @subsheet_pins.map(pins => renumber(pins, new_node)),
  }
}

fn renumber(names: Table, new_node: fn(Size) -> Size) -> Table {
  Map.of_pairs(names.map((name, node) => (name, new_node(node))))
}

// The nodes are the pieces of wire, and then the strands of each bus. `joins` links those that
// share a name.
pub data Labeling {
  signals: Signals,
  joins: List<Link> = [],
  node_count: Size,
  named_buses: Map<Size, Bus> = Map(),  // by piece
}

// A bus has a strand for each position of the bundles that name it.
pub data Bus {
  first_name: Text,
  first_node: Size,
  width: Size,
  positions: Map<(Bool, Name), Size> = Map(),  // of its labels' members, and whether each is global
}

pub fn follow(
  sheet_name: Str,
  sheet: Sheet,
  tags: [Tag],
  wires: Wiring,
  buses: Wiring,
) -> Labeling {
  signals = Signals {
    locals: Map(),
    ports: Map(),
    globals: Map(),
    subsheet_pins: List.filled(sheet.subsheets.size, Table()),
  }

  var labeling = Labeling { signals, node_count: wires.piece_limit() }
  for tag in tags {
    if tag.bundle is some(bundle) {
      members = bundle.members()
      first_node = labeling.fit_bus(sheet_name, buses.piece_at(tag.at), tag, members)
      for position, member in members { labeling.add(tag.role, member, first_node + position) }
    } else {
      labeling.add(tag.role, tag.text, wires.piece_at(tag.at))
    }
  }

  labeling
}

// Returns the node of a bus's first strand, once it's clear that these members line up with the
// bus's other names.
fn Labeling.fit_bus(edit self, sheet_name: Str, piece: Size, tag: Tag, members: [Name]) -> Size {
  if not @named_buses.has(piece) {
    @named_buses[piece] = Bus { first_name: tag.text, first_node: @node_count, width: members.size }
    @node_count += members.size
  }

  edit bus = @named_buses[piece]
  if bus.width != members.size {
    fail Problem.unequal_widths(sheet_name, bus.first_name, tag.text)
  }

  // The labels D[0..7] and D[7..0] on one bus would short D0 to D7. A subsheet's pin can't, as its
  // names belong to the sheet inside.
  if tag.role is :label(scope) {
    for position, member in members {
      if bus.positions.get_or_insert((scope == :global, member), position) != position {
        fail Problem.crossed_members(sheet_name, member)
      }
    }
  }

  bus.first_node
}

fn Labeling.add(edit self, role: Role, name: Name, node: Size) {
  first = match role {
    :label(:local | :port) => @signals.locals.get_or_insert(name, node)
    :label(:global) => @signals.globals.get_or_insert(name, node)
    :subsheet_pin(subsheet) => @signals.subsheet_pins[subsheet].get_or_insert(name, node)
  }

  @joins.push(Link { a: first, b: node })
  if role is :label(:port) { @signals.ports[name] = node }
}
