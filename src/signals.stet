// Follows the labels of one sheet. What leaves the sheet is left for the board to connect.

import ./drawing { Scope, Sheet }
import ./geometry { Point }
import ./links { Link }
import ./names { Name }
import ./wiring { Wiring }

// A label or a subsheet's pin, which gives a name to what it touches.
pub data Tag { text: Name, at: Point, role: Role }
pub type Role = label(Scope) | subsheet_pin(subsheet: Size)

pub fn tags_of(sheet: Sheet) -> List<Tag> {
  var tags =
    sheet.labels.map(label => Tag { text: label.text, at: label.at, role: :label(label.scope) })
  for subsheet in 0..sheet.subsheets.size {
    for text, at in sheet.subsheets.value_at(subsheet).pins {
      tags.push(Tag { text, at, role: :subsheet_pin(subsheet) })
    }
  }

  tags
}

// The node that each name stands for.
pub type Table = Map<Name, Size>

// A sheet's names, with a table for each scope. A port's name is a local name too.
pub data Signals { locals: Table, ports: Table, globals: Table, subsheet_pins: List<Table> }

pub fn Signals.renumbered(self, new_node: fn(Size) -> Size) -> Signals {
  Signals {
    locals: renumber(@locals, new_node),
    ports: renumber(@ports, new_node),
    globals: renumber(@globals, new_node),
    subsheet_pins: @subsheet_pins.map(pins => renumber(pins, new_node)),
  }
}

fn renumber(names: Table, new_node: fn(Size) -> Size) -> Table {
  Map.of_pairs(names.map((name, node) => (name, new_node(node))))
}

// The nodes are the pieces of wire. `joins` links those that share a name.
pub data Labeling { signals: Signals, joins: List<Link>, node_count: Size }

pub fn follow(tags: [Tag], subsheet_count: Size, wires: Wiring) -> Labeling {
  signals = Signals {
    locals: Map(),
    ports: Map(),
    globals: Map(),
    subsheet_pins: List.filled(subsheet_count, Table()),
  }

  var labeling = Labeling { signals, joins: [], node_count: wires.piece_limit() }
  for tag in tags { labeling.add(tag.role, tag.text, wires.piece_at(tag.at)) }

  labeling
}

fn Labeling.add(edit self, role: Role, name: Name, node: Size) {
  first = match role {
    :label(:local | :port) => @signals.locals.get_or_insert(name, node)
    :label(:global) => @signals.globals.get_or_insert(name, node)
    :subsheet_pin(subsheet) => @signals.subsheet_pins[subsheet].get_or_insert(name, node)
  }

  @joins.push(Link { a: first, b: node })
  if role is :label(:port) { @signals.ports[name] = node }
}
