// The flat list that the layout tool gets: parts, groups of connected pins, and what to check.

part netlist_claims, proofs/netlist

import ./board { Board, has_a_mark, lists_each_pin_once }
import ./board_warnings { has_warning }
import ./copies { Copies }
import ./drawing { Drawing }
import ./entries { Group, Part, Rename, UnconnectedPin }
import ./findings { Warning, WarningKind }
import ./listed_parts { are_as_drawn }
import ./listed_pins { Listing, have_own_names, is_among, is_one_net, listed_as }
import ./names { MaxLength }
import ./naming { are_usable }
import ./packages { Packing }

pub data Netlist {
  parts: List<Part>,
  groups: List<Group>,
  unconnected: List<UnconnectedPin>,
  renamed: List<Rename>,
  warnings: List<Warning>,
}

// netlist_claims.stet spells out the claims.
pub fn Netlist.of(source: Drawing, max_length: MaxLength) -> Netlist {
  claim if succeeds { result.has_the_drawn_parts(source) }
  claim if succeeds { result.has_each_pin_once(source) }
  claim if succeeds { result.has_a_group_for_each_net(source) }

  // The harm that scopes are there to prevent, whatever local labels and gates say.
  claim if succeeds
      and drawing.has_only_local_labels(source)
      and drawing.has_only_local_gates(source) {
    result.keeps_copies_apart()
  }

  // Shortening never merges two groups or two parts, a drawn name never goes to something else, and
  // no name changes in silence.
  claim if succeeds {
    are_usable(result.groups.map(group => group.name), max_length)
  }

  claim if succeeds { are_usable(result.parts.map(part => part.name), max_length) }
  claim if succeeds { naming.have_no_false_reference(result.parts, max_length) }
  claim if succeeds { naming.have_no_false_label(result.groups, max_length) }
  claim if succeeds {
    naming.reports_each_change(result.renamed, result.parts, result.groups)
  }

  claim if succeeds { result.opens_just_the_marked_pins(source) }
  claim if succeeds { result.accounts_for_each_marked_pin(source) }
  claim if succeeds { result.reports_each_miss(source) }

  claim if succeeds { result.has_the_sheets_warnings(source) }
  claim if succeeds { result.reports_each_joining_pin(source) }
  claim if succeeds { findings.has_no_repeats(result.warnings) }

  board = Board.of(source)
  packing = Packing.of(board, source)
  parts = naming.name_parts(listed_parts.unnamed_parts(board.parts, packing.units), max_length)
  proof usable_names_differ(parts, max_length)

  Listing { groups: unnamed, unconnected, connected_marks } = Listing.of(board, packing, parts)
  groups = naming.name_groups(unnamed, max_length)
  renamed = naming.renames(parts, groups)
  spec kept = board  // The next line takes the board, and the lemmas still need it.
  warnings = board_warnings.all_warnings(source, board, packing, parts, connected_marks)
  list = Netlist { parts, groups, unconnected, renamed, warnings }

  proof pins_are_listed(list, kept, packing, source, max_length)
  proof marked_pins_are_accounted_for(list, kept, packing, connected_marks)
  proof joining_pins_are_reported(list, kept, packing)
  list
}
