// Puts the copies of all the sheets together, under the names that they were drawn with.

part proofs/board

import ./circuit { Circuit }
import ./copies { Copies }
import ./drawing { Drawing }
import ./findings { Warning, WarningKind }
import ./hierarchy { Instance }
import ./names { Name }

// Every `net` is below `net_limit`. The warnings are those of the sheets, and may repeat.
pub data Board {
  parts: List<Part>,
  pins: List<Pin>,
  labels: List<Label>,
  namesakes: List<Namesake>,
  net_limit: Size,
  warnings: List<Warning>,
}

// `path` is the copy of the sheet that the part is on. A gate is a part of its own here. `key` is
// its key among the sheet's parts, which is the reference of a plain part but not of a gate.
pub data Part { path: Text, key: Name, drawn: drawing.Part }

// `part` is a position in Board.parts. Connected pins have the same `net`. A marked pin has a
// no-connect mark on its tip.
pub data Pin { part: Size, number: Text, net: Size, is_marked: Bool }

// A global label has no path.
pub data Label { text: Name, path: Text?, net: Size }

// One copy of a local label or a port, whose text is global on another sheet and not on its own.
pub data Namesake { sheet: Text, text: Name, net: Size, global_net: Size }

pub spec fn lists_each_pin_once(pins: [Pin], parts: [Part], source: Drawing) -> Bool {
  drawing.are_the_pins(
    pins.map(pin => (pin.part, pin.number)),
    parts.map(part => part.drawn),
    source.symbols,
  )
}

// The parts of one copy, in the order that they're drawn.
spec fn parts_on(instance: Instance, source: Drawing) -> [Part] {
  sheet = source.sheets.values().get(instance.sheet) else return []
  sheet.parts.entry_list()
    .map(entry => Part { path: instance.path, key: entry.key, drawn: entry.value })
}

// The pin is the drawn one, and has the net of its own node, in the copy that its part is on.
spec fn has_own_net(
  pin: Pin,
  parts: [Part],
  instance: Instance,
  drawn: circuit.Pin,
  source: Drawing,
  nets: [Size],
) -> Bool {
  parts.get(pin.part) is some(part)
    and parts_on(instance, source).get(drawn.part) == part
    and pin.number == drawn.number
    and pin.is_marked == drawn.is_marked
    and nets.get(instance.first_node + drawn.node) == pin.net
}

spec fn have_own_nets(
  pins: [Pin],
  parts: [Part],
  all: Copies,
  source: Drawing,
  nets: [Size],
) -> Bool {
  every pin in pins {
    any instance in all.instances {
      any drawn in all.circuits[instance.sheet].pins {
        has_own_net(pin, parts, instance, drawn, source, nets)
      }
    }
  }
}

// The copy that the pin's part is on shows a sheet with a mark on the pin's tip.
pub spec fn has_a_mark(pin: Pin, parts: [Part], instances: [Instance], source: Drawing) -> Bool {
  parts.get(pin.part) is some(part) and any instance in instances {
    instance.path == part.path
      and source.sheets.values().get(instance.sheet) is some(sheet)
      and drawing.is_marked(part.drawn, pin.number, sheet, source.symbols)
  }
}

pub spec fn keeps_copies_apart(pins: [Pin], parts: [Part]) -> Bool {
  every a in pins {
    every b in pins {
      if a.net == b.net {
        a.part < parts.size and b.part < parts.size and parts[a.part].path == parts[b.part].path
      }
    }
  }
}

spec fn has_the_warnings(warnings: [Warning], instances: [Instance], circuits: [Circuit]) -> Bool {
  every instance in instances {
    if circuits.get(instance.sheet) is some(each) {
      every warning in each.warnings { warnings.has(warning) }
    }
  }
}

// Each mark that misses, on a sheet that's used, has a warning that says where it is.
pub spec fn reports_each_miss(warnings: [Warning], instances: [Instance], source: Drawing) -> Bool {
  every instance in instances {
    source.sheets.entry_list().get(instance.sheet) is some(sheet)
      and circuit.reports_each_miss(warnings, sheet.key, sheet.value, source.symbols)
  }
}

pub fn Board.of(source: Drawing) -> Board {
  // It has each part of each copy, and each pin of each part.
  claim if succeeds {
    Copies.of(source) returns all
      and result.parts == all.instances.flat_map(each => parts_on(each, source))
  }

  claim if succeeds { lists_each_pin_once(result.pins, result.parts, source) }

  // Each pin is on the net of its own node.
  claim if succeeds {
    Copies.of(source) returns all
      and have_own_nets(result.pins, result.parts, all, source, all.nets())
  }

  claim if succeeds {
    every pin in result.pins { pin.net < result.net_limit }
  }

  claim if succeeds {
    Copies.of(source) returns all and every pin in result.pins {
      pin.is_marked == has_a_mark(pin, result.parts, all.instances, source)
    }
  }

  // Local labels alone connect no two copies.
  claim if succeeds and drawing.has_only_local_labels(source) {
    keeps_copies_apart(result.pins, result.parts)
  }

  claim if succeeds and drawing.has_only_local_gates(source) {
    every part in result.parts { part.drawn.scope != :global }
  }

  // It has every warning of each sheet that's used.
  claim if succeeds {
    Copies.of(source) returns all and has_the_warnings(result.warnings, all.instances, all.circuits)
  }

  claim if succeeds {
    Copies.of(source) returns all and reports_each_miss(result.warnings, all.instances, source)
  }

  all = Copies.of(source)
  (circuits, nets) = (all.circuits, all.nets())

  var parts = List<Part>(), pins = List<Pin>()
  for done, instance in all.instances {
    // The claims hold of the copies so far.
    invariant parts == all.instances[..done].flat_map(each => parts_on(each, source))
      and lists_each_pin_once(pins, parts, source)
      and have_own_nets(pins, parts, all, source, nets)

    (sheet, first_part) = (source.sheets.value_at(instance.sheet), parts.size)
    new_parts = sheet.parts.map((key, drawn) => Part { path: instance.path, key, drawn })
    new_pins = circuits[instance.sheet].pins.map(pin => {
      Pin {
        part: first_part + pin.part,
        number: pin.number,
        net: nets[instance.first_node + pin.node],
        is_marked: pin.is_marked,
      }
    })

    prove new_parts == parts_on(instance, source)
    proof pins_of_one_more_copy(
      pins,
      parts,
      new_pins,
      new_parts,
      circuits[instance.sheet],
      sheet,
      source,
    )

    parts.append(new_parts)
    pins.append(new_pins)
  }

  prove if drawing.has_only_local_labels(source) { keeps_copies_apart(pins, parts) } by {
    local_nets_have_one_path(pins, parts, all, source, nets)
  }

  labels = ranked_labels(all.instances, circuits, nets)
  namesakes = namesakes_of_globals(source, all, nets, labels)
  warnings = sheet_warnings(source, all)
  Board { parts, pins, labels, namesakes, net_limit: nets.size, warnings }
}

// Pins in separate copies are connected only if each is wired, within its own sheet, to a global
// label, a port or a subsheet's pin. A local label is never enough.
pub proof fn only_ways_out_connect_copies(source: Drawing, board: Board, a: Pin, b: Pin) {
  require Board.of(source) returns made and identical(made, board)
  require board.pins.has(a), board.pins.has(b), a.net == b.net
  require a.part < board.parts.size,
    b.part < board.parts.size,
    board.parts[a.part].path != board.parts[b.part].path
  claim Copies.of(source) returns all and any instance in all.instances {
    any drawn in all.circuits[instance.sheet].pins {
      has_own_net(a, board.parts, instance, drawn, source, all.nets())
        and copies.leads_out(all.circuits[instance.sheet].signals, drawn.node)
    }
  }
}

// The labels in order of their right to name a net: globals, and then each level's from the top
// down. Within those it goes by text and then by path, so the export's order never decides.
fn ranked_labels(instances: [Instance], circuits: [Circuit], nets: [Size]) -> List<Label> {
  var globals = Map<Name, Size>(), locals = List<Label>()
  for level in instances.chunks_by(instance => instance.depth) {
    var here = List<Label>()
    for instance in level.sorted_by(each => each.path[..]) {
      signals = circuits[instance.sheet].signals
      for text, node in signals.globals { globals[text] = nets[instance.first_node + node] }
      for text, node in signals.locals {
        here.push(Label { text, path: instance.path, net: nets[instance.first_node + node] })
      }
    }

    locals.append(by_text(here))
  }

  by_text(globals.map((text, net) => Label { text, path: none, net })) + locals
}

// Labels of one text stay in the order that they came in.
fn by_text(take labels: List<Label>) -> List<Label> {
  labels.sort_by(label => label.text[..])
  labels
}

fn namesakes_of_globals(
  source: Drawing,
  all: Copies,
  nets: [Size],
  labels: [Label],
) -> List<Namesake> {
  globals = Map.of(labels.filter(label => label.path is none), label => (label.text, label.net))
  all.instances.flat_map(instance => {
    signals = all.circuits[instance.sheet].signals
    signals.locals.filter_map((text, node) => {
      global_net = try globals.get(text)
      if signals.globals.has(text) { return none }

      sheet = source.sheets.key_at(instance.sheet)
      Namesake { sheet, text, net: nets[instance.first_node + node], global_net }
    })
  })
}

fn sheet_warnings(source: Drawing, all: Copies) -> List<Warning> {
  proved require copies.are_circuits_of(all.circuits, source)
  claim has_the_warnings(result, all.instances, all.circuits)
  claim reports_each_miss(result, all.instances, source)

  var warnings = List<Warning>()
  for sheet, each in all.circuits {
    if all.is_used(sheet) {
      warnings.extend(each.warnings)
      warnings.append(unmatched_pins_and_ports(source, sheet, all.circuits))
    } else {
      warnings.push(Warning { kind: :unused_sheet, sheet: source.sheets.key_at(sheet) })
    }
  }

  warnings
}

fn unmatched_pins_and_ports(source: Drawing, sheet: Size, circuits: [Circuit]) -> List<Warning> {
  sheet_name = source.sheets.key_at(sheet)
  subsheets = source.sheets.value_at(sheet).subsheets
  var warnings = List<Warning>()
  for position, pins in circuits[sheet].signals.subsheet_pins {
    inside = source.sheets.position(subsheets.value_at(position).sheet)
      else panic("expanding the hierarchy found every sheet")
    ports = circuits[inside].signals.ports
    unmatched = pins.keys()
        .filter(name => not ports.has(name))
        .map(name => (WarningKind.pin_without_port, name))
      + ports.keys()
        .filter(name => not pins.has(name))
        .map(name => (WarningKind.port_without_pin, name))
    for (kind, name) in unmatched {
      warnings.push(Warning {
        kind,
        sheet: sheet_name,
        name: "{subsheets.key_at(position)}/{name}",
      })
    }
  }

  warnings
}
