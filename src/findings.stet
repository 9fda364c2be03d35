// What the command has to say about a drawing: problems that stop it, and warnings that don't.

import json { Json }
import ./geometry { Point }

// Something that leaves the connections undefined, so that no list is written.
pub type Problem =
  | unknown_top(sheet: Text)
  | unknown_sheet(sheet: Text, subsheet: Text, wanted: Text)
  | contains_itself(sheet: Text)
  | too_large
  | unknown_symbol(sheet: Text, part: Text, symbol: Text)
  | pin_out_of_range(sheet: Text, part: Text)
  | malformed_bundle(sheet: Text, text: Text)
  | unequal_widths(sheet: Text, one: Text, other: Text)
  | crossed_members(sheet: Text, member: Text)
  | unknown_shared_pin(symbol: Text, pin: Text)
  | hidden_pin_has_tip(symbol: Text, pin: Text)
  | hidden_bundle(symbol: Text, pin: Text, text: Text)
  | scope_without_package(sheet: Text, part: Text)
  | global_gate_copied(sheet: Text, package: Text)
  | reference_reused(sheet: Text, reference: Text)
  | unshared_pin(package: Text, path: Text, gate: Text, pin: Text)
  | different_values(package: Text, path: Text, gate: Text)
  | different_footprints(package: Text, path: Text, gate: Text)

pub Problem is Shown {
  fn text(self) -> LogLine {
    match self {
      :unknown_top(sheet) => "the top sheet {sheet} isn't defined"
      :unknown_sheet(sheet, subsheet, wanted) =>
        "sheet {sheet}: subsheet {subsheet} uses the sheet {wanted}, which isn't defined"
      :contains_itself(sheet) => "sheet {sheet} contains itself"
      :too_large => "with its subsheets expanded, the board has over 4 billion connection points"
      :unknown_symbol(sheet, part, symbol) =>
        "sheet {sheet}: part {part} uses the symbol {symbol}, which isn't defined"
      :pin_out_of_range(sheet, part) =>
        "sheet {sheet}: part {part} has a pin beyond the range of coordinates"
      :malformed_bundle(sheet, text) =>
        "sheet {sheet}: {text} isn't a bundle such as D[0..7], with plain numbers up to 65535"
      :unequal_widths(sheet, one, other) =>
        "sheet {sheet}: {one} and {other} are on one bus, but differ in width"
      :crossed_members(sheet, member) =>
        "sheet {sheet}: two bundles on one bus put {member} in different positions"
      :unknown_shared_pin(symbol, pin) => "symbol {symbol}: shared pin {pin} isn't one of its pins"
      :hidden_pin_has_tip(symbol, pin) => "symbol {symbol}: pin {pin} is in both pins and hidden"
      :hidden_bundle(symbol, pin, text) =>
        "symbol {symbol}: hidden pin {pin} is on {text}, which isn't an ordinary name"
      :scope_without_package(sheet, part) => "sheet {sheet}: part {part} has a scope but no package"
      :global_gate_copied(sheet, package) =>
        "sheet {sheet} has more than one copy, so it can't have a global gate of {package}"
      :reference_reused(sheet, reference) =>
        "sheet {sheet}: {reference} is two of a plain part, a local package and a global package"
      :unshared_pin(package, path, gate, pin) =>
        "package {package}: gate {gate} in {path} doesn't share pin {pin}, which another has too"
      :different_values(package, path, gate) =>
        "package {package}: gate {gate} in {path} differs from another in its value"
      :different_footprints(package, path, gate) =>
        "package {package}: gate {gate} in {path} differs from another in its footprint"
    }
  }
}

pub table WarningKind  | message: LogLine {
  dangling_wire        | "a wire's end touches nothing"
  dangling_bus         | "a bus's end touches nothing"
  empty_line           | "a line has no length, and is ignored"
  doubtful_crossing    | "lines cross with no dot, so what ends here joins none that goes straight on"
  doubtful_junction    | "lines that may only cross meet here with no dot, and were joined"
  stray_dot            | "a dot joins nothing"
  unknown_tap          | "a wire ends on a bus, but has no label of one of its members"
  loose_label          | "a label has nothing of its kind to name"
  local_and_global     | "a local label isn't wired to the global one of the same name"
  pin_without_port     | "a subsheet's pin has no port inside"
  port_without_pin     | "a subsheet has no pin for a port inside"
  loose_no_connect     | "a no-connect mark is on no pin"
  joined_members       | "members of one bundle are connected"
  joined_globals       | "different global labels are connected"
  joined_by_pin        | "a shared pin joins separate circuits"
  connected_no_connect | "a pin with a no-connect mark is connected"
  apart_from_global    | "a local label isn't connected to another sheet's global one"
  shorted_part         | "both pins of a part or a gate are in one group"
  joined_taps          | "wires with different labels meet on a bus"
  unused_sheet         | "nothing uses this sheet, so its parts are left out"
}

// A warning is about a sheet as it's drawn, so it's given once however often the sheet is used.
// One with no sheet is about the whole board.
pub data Warning { kind: WarningKind, sheet: Text?, at: Point? = none, name: Text? = none }
pub Warning is Json

pub spec fn has_no_repeats(warnings: [Warning]) -> Bool {
  every j, warning in warnings {
    every i in 0..j { warnings[i] != warning }
  }
}

pub Warning is Shown {
  fn text(self) -> LogLine {
    place: LogLine = match (@sheet, @at) {
      (some(sheet), some(point)) => "sheet {sheet} at {point}"
      (some(sheet), none) => "sheet {sheet}"
      (none, _) => "board"
    }

    name = @name else return "{place}: {@kind.message}"
    "{place}: {@kind.message}: {name}"
  }
}
