// Follows the labels and bundles of one sheet. What leaves the sheet is left for the board to
// connect.

import ./bundles { Bundle }
import ./drawing { Scope, Sheet }
import ./findings { Problem }
import ./geometry { Point }
import ./links { Link }
import ./names { Name }
import ./wiring { Wiring }

// A label or a subsheet's pin, which gives a name to what it touches. A bundle's name is for
// a bus, and any other is for a wire.
pub data Tag { text: Name, bundle: Bundle?, at: Point, role: Role }
pub type Role = label(Scope) | subsheet_pin(subsheet: Size)

// A plain text stands for itself, and a bundle's for each of its members.
pub spec fn stands_for(text: Text, name: Text) -> Bool {
  bundles.parse(text) returns parsed
    and if parsed is some(bundle) { bundle.has_member(name) } else { name == text }
}

// Two of the names that a text stands for have one node.
pub spec fn joins_members(text: Text, names: Table) -> Bool {
  any one, node in names {
    any other, same in names {
      one != other and node == same and stands_for(text, one) and stands_for(text, other)
    }
  }
}

pub spec fn is_read(tag: Tag) -> Bool {
  bundles.parse(tag.text) returns parsed and parsed == tag.bundle
}

// Each of the sheet's labels and each of its subsheets' pins has a tag.
pub spec fn leaves_none_out(tags: [Tag], sheet: Sheet) -> Bool {
  (every label in sheet.labels {
    any tag in tags {
      tag.role == :label(label.scope) and tag.text == label.text and tag.at == label.at
    }
  })
    and every subsheet in 0..sheet.subsheets.size {
      every text, _ in sheet.subsheets.value_at(subsheet).pins {
        any tag in tags { tag.role == :subsheet_pin(subsheet) and tag.text == text }
      }
    }
}

pub fn tags_of(sheet_name: Str, sheet: Sheet) -> List<Tag> {
  claim if succeeds {
    every tag in result {
      is_read(tag)
        and if tag.role is :label(scope) {
          any label in sheet.labels { label.scope == scope and label.text == tag.text }
        }
    }
  }

  claim if succeeds { leaves_none_out(result, sheet) }

  var tags = sheet.labels.map(label => Tag(sheet_name, label.text, label.at, :label(label.scope)))
  for subsheet in 0..sheet.subsheets.size {
    for text, at in sheet.subsheets.value_at(subsheet).pins {
      tags.push(Tag(sheet_name, text, at, :subsheet_pin(subsheet)))
    }
  }

  tags
}

fn Tag.new(sheet_name: Str, text: Name, at: Point, role: Role) -> Tag {
  bundle = bundles.parse(text) catch _ { fail Problem.malformed_bundle(sheet_name, text) }
  Tag { text, bundle, at, role }
}

// The node that each name stands for.
pub type Table = Map<Name, Size>

// A sheet's names, with a table for each scope. A port's name is a local name too.
pub data Signals { locals: Table, ports: Table, globals: Table, subsheet_pins: List<Table> }

pub spec fn Signals.has_nodes_below(self, limit: Int) -> Bool {
  every table in [@locals, @ports, @globals] + @subsheet_pins { is_below(table, limit) }
}

spec fn is_below(names: Table, limit: Int) -> Bool {
  every _, node in names { node < limit }
}

// Gives each node the position of its root in `numbered`, adding the roots that aren't there yet.
pub fn Signals.renumbered(self, roots: [Size], edit numbered: Map<Size, ()>) -> Signals {
  claim result.has_nodes_below(numbered.size)
  claim every name, _ in result.globals { @globals.has(name) }
  claim every name, _ in result.ports { @ports.has(name) }

  Signals {
    locals: renumber(@locals, roots, edit numbered),
    ports: renumber(@ports, roots, edit numbered),
    globals: renumber(@globals, roots, edit numbered),
    subsheet_pins: @subsheet_pins.map(pins => renumber(pins, roots, edit numbered)),
  }
}

fn renumber(names: Table, roots: [Size], edit numbered: Map<Size, ()>) -> Table {
  claim numbered.size >= (old numbered).size and is_below(result, numbered.size)
  claim every name, _ in result { names.has(name) }

  Map.of_pairs(names.map((name, node) => (name, numbered.position_or_insert(roots[node], ()))))
}

pub fn Signals.table_for(self, role: Role) -> read Table {
  match role {
    :label(:local | :port) => @locals
    :label(:global) => @globals
    :subsheet_pin(subsheet) => @subsheet_pins[subsheet]
  }
}

// The members that share their node with another of their own bundle, by node.
pub fn Signals.joined_members(self, tags: [Tag]) -> Map<Size, Set<Name>> {
  proved require every tag in tags { is_read(tag) }
  claim every tag in tags {
    if joins_members(tag.text, @table_for(tag.role)) { result.size > 0 }
  }

  // A bundle is often drawn many times, and one look at it is enough.
  var seen = Set<(Role, Name)>(), joined = Map<Size, Set<Name>>()
  for done, tag in tags {
    invariant every each in tags[..done] { seen.has((each.role, each.text)) }
    invariant every key in seen {
      if joins_members(key.1, @table_for(key.0)) { joined.size > 0 }
    }

    if seen.add((tag.role, tag.text)) { add_joined(edit joined, tag, @table_for(tag.role)) }
  }

  joined
}

fn add_joined(edit joined: Map<Size, Set<Name>>, tag: Tag, nodes: Table) {
  proved require is_read(tag)
  claim if (old joined).size > 0 or joins_members(tag.text, nodes) { joined.size > 0 }

  bundle = tag.bundle else return
  members = bundle.members()
  var firsts = Map<Size, Size>()  // the position of the first member on each node
  for position, member in members {
    invariant joined.size > 0 or every i, each in members[..position] {
      nodes.get(each) is some(node) and firsts.get(node) == i
    }

    node = nodes[member]
    first = firsts.get_or_insert(node, position)
    if first != position {
      joined.get_or_insert(node, Set()).extend([members[first], member])
    }
  }
}

// The nodes are the pieces of wire, the strands of each bus, and then the global names that only
// hidden pins have. `joins` links those that share a name.
pub data Labeling {
  signals: Signals,
  joins: List<Link> = [],
  node_count: Size,
  named_buses: Map<Size, Bus> = Map(),  // by piece
}

// A bus has a strand for each position of the bundles that name it.
pub data Bus {
  first_name: Text,
  first_node: Size,
  width: Size,
  positions: Map<(Role, Name), Size> = Map(),  // of its members, with a port's counted as local
}

spec fn has_tag(tags: [Tag], scope: Scope, name: Text) -> Bool {
  any tag in tags { tag.role == :label(scope) and stands_for(tag.text, name) }
}

spec fn keeps_scopes(signals: Signals, tags: [Tag], hidden: [Name]) -> Bool {
  (every name, _ in signals.globals { has_tag(tags, :global, name) or hidden.has(name) })
    and every name, _ in signals.ports { has_tag(tags, :port, name) }
}

// `hidden` has the texts of the sheet's hidden pins.
pub fn follow(
  sheet_name: Str,
  sheet: Sheet,
  tags: [Tag],
  hidden: [Name],
  wires: Wiring,
  buses: Wiring,
) -> Labeling {
  proved require every tag in tags { is_read(tag) }
  claim if succeeds { keeps_scopes(result.signals, tags, hidden) }

  signals = Signals {
    locals: Map(),
    ports: Map(),
    globals: Map(),
    subsheet_pins: List.filled(sheet.subsheets.size, Table()),
  }

  var labeling = Labeling { signals, node_count: wires.piece_limit() }
  for tag in tags {
    invariant keeps_scopes(labeling.signals, tags, hidden)

    if tag.bundle is some(bundle) {
      members = bundle.members()
      first_node = labeling.fit_bus(sheet_name, buses.piece_at(tag.at), tag, members)
      for position, member in members {
        invariant keeps_scopes(labeling.signals, tags, hidden)

        labeling.add(tag.role, member, first_node + position)
      }
    } else {
      labeling.add(tag.role, tag.text, wires.piece_at(tag.at))
    }
  }

  for text in hidden {
    if not labeling.signals.globals.has(text) {
      labeling.signals.globals[text] = labeling.node_count
      labeling.node_count += 1
    }
  }

  labeling
}

// Returns the node of a bus's first strand, once it's clear that these members line up with the
// bus's other names.
fn Labeling.fit_bus(edit self, sheet_name: Str, piece: Size, tag: Tag, members: [Name]) -> Size {
  if not @named_buses.has(piece) {
    @named_buses[piece] = Bus { first_name: tag.text, first_node: @node_count, width: members.size }
    @node_count += members.size
  }

  edit bus = @named_buses[piece]
  if bus.width != members.size {
    fail Problem.unequal_widths(sheet_name, bus.first_name, tag.text)
  }

  // D[0..7] and D[7..0] on one bus would short D0 to D7, if they're labels of one scope or pins of
  // one subsheet.
  role: Role = if tag.role is :label(:port) { :label(:local) } else { tag.role }
  for position, member in members {
    if bus.positions.get_or_insert((role, member), position) != position {
      fail Problem.crossed_members(sheet_name, member)
    }
  }

  bus.first_node
}

fn Labeling.add(edit self, role: Role, name: Name, node: Size) {
  first = match role {
    :label(:local | :port) => @signals.locals.get_or_insert(name, node)
    :label(:global) => @signals.globals.get_or_insert(name, node)
    :subsheet_pin(subsheet) => @signals.subsheet_pins[subsheet].get_or_insert(name, node)
  }

  @joins.push(Link { a: first, b: node })
  if role is :label(:port) { @signals.ports[name] = node }
}
