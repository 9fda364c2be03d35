// Connects the copies of the sheets, through their ports and global labels.

part proofs/copies

import ./circuit { Circuit }
import ./drawing { Drawing }
import ./hierarchy { Instance }
import ./links { Link }
import ./names { Name }
import ./packages
import ./signals { Signals }

// Each sheet has one circuit, which its copies share. Node n of a copy is node `first_node + n` of
// the board.
pub type Copies {
  pub readonly circuits: List<Circuit>,
  pub readonly instances: List<Instance>,
  copy_counts: List<Int>,  // for each sheet
  node_count: Size,
}
  claim hierarchy.have_own_nodes(@instances, @circuits.map(each => each.node_count), @node_count)
  claim every at, each in @instances {
    if each.parent is some(parent) { parent.instance < at }
  }
  claim @copy_counts.size == @circuits.size
    and every each in @instances { @copy_counts[each.sheet] > 0 }

pub spec fn are_circuits_of(circuits: [Circuit], source: Drawing) -> Bool {
  circuits.size == source.sheets.size and every at, each in circuits {
    sheet = source.sheets.value_at(at)
    each.has_the_pins_of(sheet, source.symbols)
      and each.keeps_the_scopes_of(sheet, source.symbols)
      and each.has_the_marks_of(sheet, source.symbols)
      and circuit.reports_each_miss(each.warnings, source.sheets.key_at(at), sheet, source.symbols)
  }
}

pub fn Copies.of(source: Drawing) -> Copies {
  claim if succeeds { hierarchy.are_the_copies(result.instances, source) }
  claim if succeeds { hierarchy.have_own_paths(result.instances) }
  claim if succeeds { are_circuits_of(result.circuits, source) }

  drawing.check_symbols(source.symbols)
  circuits = source.sheets.map((name, sheet) => Circuit.of(name, sheet, source.symbols))
  tree = hierarchy.expand(source, circuits.map(each => each.node_count))

  var copy_counts = List.filled(source.sheets.size, 0)
  for instance in tree.instances { copy_counts[instance.sheet] += 1 }
  for at, count in copy_counts {
    packages.check_gates(source.sheets.key_at(at), source.sheets.value_at(at), count)
  }

  Copies { circuits, instances: tree.instances, copy_counts, node_count: tree.node_count }
}

// Whether the board has a copy of the sheet at this position.
pub fn Copies.is_used(self, sheet: Size) -> Bool { @copy_counts[sheet] > 0 }

// The node of the board has a global label with this text.
spec fn Copies.has_global(self, node: Int, text: Text) -> Bool {
  any each in @instances {
    @circuits[each.sheet].signals.globals.get(text) is some(own) and node == each.first_node + own
  }
}

// `inner` is a port of a copy, and `outer` is the pin of that name on the subsheet that shows it.
spec fn Copies.meet_at_port(self, outer: Int, inner: Int) -> Bool {
  any each in @instances {
    each.parent is some(parent)
      and @circuits[@instances[parent.instance].sheet].signals.subsheet_pins.get(parent.subsheet)
        is some(pins)
      and any text, pin in pins {
        @circuits[each.sheet].signals.ports.get(text) is some(port)
          and outer == @instances[parent.instance].first_node + pin
          and inner == each.first_node + port
      }
  }
}

// The rule for what connects copies. Local labels have no part in it.
spec fn Copies.are_joined(self, a: Int, b: Int) -> Bool {
  @meet_at_port(a, b) or any text: Text { @has_global(a, text) and @has_global(b, text) }
}

// A global label, a port or a subsheet's pin is on this node of a sheet.
pub spec fn leads_out(names: Signals, node: Int) -> Bool {
  (any _, each in names.globals { each == node })
    or (any _, each in names.ports { each == node })
    or any pins in names.subsheet_pins {
      any _, each in pins { each == node }
    }
}

// Returns a number for each of the board's nodes, which is the same for those that are connected.
pub fn Copies.nets(self) -> List<Size> {
  claim result.size == @node_count and every net in result { net < result.size }

  // No connection is lost.
  claim every a in 0..result.size {
    every b in 0..result.size {
      if @are_joined(a, b) { result[a] == result[b] }
    }
  }

  // None is made up: if the rule doesn't join some nodes to the rest, then no net has nodes of
  // both.
  claim every side: SpecSet<Int> {
    if every a in 0..result.size {
      every b in 0..result.size {
        if @are_joined(a, b) { side.has(a) == side.has(b) }
      }
    } {
      every a in 0..result.size {
        every b in 0..result.size {
          if result[a] == result[b] { side.has(a) == side.has(b) }
        }
      }
    }
  }

  // A node that has only local labels is a net by itself, so they never connect it to another copy.
  claim every each in @instances {
    every own in 0..@circuits[each.sheet].node_count {
      if not leads_out(@circuits[each.sheet].signals, own) {
        every other, net in result {
          (net == result[each.first_node + own]) == (other == each.first_node + own)
        }
      }
    }
  }

  joins = @links_between_copies()
  nets = links.roots(@node_count, joins)

  prove every each in @instances {
    every own in 0..@circuits[each.sheet].node_count {
      if not leads_out(@circuits[each.sheet].signals, own) {
        every node, net in nets {
          (node == each.first_node + own) == (net == each.first_node + own)
        }
      }
    }
  } by {
    prove every link in joins {
      link.a != each.first_node + own and link.b != each.first_node + own
    }

    links.islands_stay_apart(@node_count, joins, node => node == each.first_node + own)
  }

  nets
}

// Any two nodes that have the same global label are linked to one node.
spec fn Copies.are_globals_linked(self, joins: [Link]) -> Bool {
  every a: Size {
    every b: Size {
      every text: Text {
        if @has_global(a, text) and @has_global(b, text) {
          any link in joins { link.b == a and is_linked(link.a, b, joins) }
        }
      }
    }
  }
}

spec fn Copies.are_ports_linked(self, joins: [Link]) -> Bool {
  every outer: Size {
    every inner: Size {
      if @meet_at_port(outer, inner) { is_linked(outer, inner, joins) }
    }
  }
}

// Only globals and ports lead out of a copy. Local names were settled within each sheet.
fn Copies.links_between_copies(self) -> List<Link> {
  claim every link in result { @are_joined(link.a, link.b) }
  claim @are_ports_linked(result)
  claim @are_globals_linked(result)

  @links_by_globals() + @links_by_ports()
}

// Links each node that has a global label to the first with that text.
fn Copies.links_by_globals(self) -> List<Link> {
  claim every link in result {
    any text: Text { @has_global(link.a, text) and @has_global(link.b, text) }
  }

  claim @are_globals_linked(result)

  var joins = List<Link>(), firsts = Map<Name, Size>()
  for done, instance in @instances {
    invariant every text, first in firsts { @has_global(first, text) }

    globals = @circuits[instance.sheet].signals.globals
    for at in 0..globals.size {
      invariant every link in joins {
        any text: Text { @has_global(link.a, text) and @has_global(link.b, text) }
      }

      invariant every each in @instances[..done] {
        every text, own in @circuits[each.sheet].signals.globals {
          firsts.get(text) is some(first) and is_linked(first, each.first_node + own, joins)
        }
      }

      invariant every i in 0..at {
        firsts.get(globals.key_at(i)) is some(first)
          and is_linked(first, instance.first_node + globals.value_at(i), joins)
      }

      (name, here) = (globals.key_at(at), instance.first_node + globals.value_at(at))
      joins.push(Link { a: firsts.get_or_insert(name, here), b: here })
    }
  }

  joins
}

spec fn is_linked(a: Int, b: Int, joins: [Link]) -> Bool {
  any link in joins { link.a == a and link.b == b }
}

fn Copies.links_by_ports(self) -> List<Link> {
  claim every link in result { @meet_at_port(link.a, link.b) }
  claim @are_ports_linked(result)

  var joins = List<Link>()
  for done, instance in @instances {
    parent = instance.parent else continue
    above = @instances[parent.instance]
    pins = @circuits[above.sheet].signals.subsheet_pins[parent.subsheet]
    ports = @circuits[instance.sheet].signals.ports
    for at in 0..pins.size {
      invariant every each in @instances[..done] { @has_port_links(each, joins) }
      invariant every i in 0..at {
        if ports.get(pins.key_at(i)) is some(port) {
          is_linked(above.first_node + pins.value_at(i), instance.first_node + port, joins)
        }
      }

      inner = ports.get(pins.key_at(at)) else continue
      joins.push(Link { a: above.first_node + pins.value_at(at), b: instance.first_node + inner })
    }
  }

  joins
}
