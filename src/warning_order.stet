// The order of the list's warnings. Each stage reports what it finds, and this module places them.

import ./drawing { Drawing }
import ./findings { Warning, WarningKind }
import ./geometry { Point }

// Each kind has a row here, and a lower rank goes ahead.
table place_of(kind: WarningKind) -> Place {
  :unused_sheet                          => :with_its_sheet(1)
  :dangling_wire                         => :with_its_sheet(2)
  :dangling_bus                          => :with_its_sheet(3)
  :doubtful_crossing                     => :with_its_sheet(4)
  :doubtful_junction                     => :with_its_sheet(5)
  :empty_line                            => :with_its_sheet(6)
  :stray_dot                             => :with_its_sheet(7)
  :unknown_tap                           => :with_its_sheet(8)
  :loose_label                           => :with_its_sheet(9)
  :local_and_global                      => :with_its_sheet(10)
  :joined_members                        => :with_its_sheet(11)
  :pin_without_port or :port_without_pin => :with_its_sheet(12)
  :loose_no_connect                      => :with_its_sheet(13)
  :joined_globals                        => :after_the_sheets(1, :as_found)
  :joined_by_pin                         => :after_the_sheets(2, :by_name)
  :connected_no_connect                  => :after_the_sheets(3, :by_name)
  :apart_from_global                     => :after_the_sheets(4, :by_sheet)
  :shorted_part                          => :after_the_sheets(5, :by_name)
  :joined_taps                           => :after_the_sheets(6, :by_sheet)
}

// The sheets' own warnings come first, sheet by sheet in the export's order. Those of one sheet and
// one rank stay as they were found.
type Place = with_its_sheet(Rank) | after_the_sheets(Rank, TieBreak)
type Rank = Int where 1 <= it < WarningKind.all.size

type TieBreak =
  | as_found
  | by_name   // for a kind that has no sheet
  | by_sheet  // then by name, and then by x and y

// Returns the warnings in order. Equal ones are given once, at the first one's place.
pub fn arrange(take warnings: List<Warning>, source: Drawing) -> List<Warning> {
  claim findings.has_no_repeats(result)
  claim every warning in old warnings { result.has(warning) }
  claim every warning in result { (old warnings).has(warning) }

  // Two steps are much quicker than one sort by everything, which would compare texts throughout.
  warnings.sort_by_int(warning => slot_of(warning, source))
  var start = 0
  for size in warnings.chunks_by(warning => warning.kind).map(run => run.size) {
    invariant is_permutation(warnings, old warnings)

    break_ties(edit warnings[start..start + size])
    start += size
  }

  each_once(warnings)
}

// A warning's place as a number. What follows the sheets counts as one more of them.
fn slot_of(warning: Warning, source: Drawing) -> Int {
  (sheet, rank) = match place_of(warning.kind) {
    :with_its_sheet(rank) => (sheet_position(warning, source), rank)
    :after_the_sheets(rank, _) => (source.sheets.size, rank)
  }

  sheet * WarningKind.all.size + rank
}

fn sheet_position(warning: Warning, source: Drawing) -> Size {
  sheet = warning.sheet else panic("a warning that goes with its sheet has one")
  source.sheets.position(sheet) else panic("a warning's sheet is in the drawing")
}

// The warnings are of one kind, so a field that one lacks is missing from all of them.
fn break_ties(edit warnings: [Warning]) {
  claim is_permutation(warnings, old warnings)

  :after_the_sheets(_, tie_break) = place_of(warnings[0].kind) else return
  match tie_break {
    :as_found => {}
    :by_name => warnings.sort_by(warning => warning.name else "")
    :by_sheet => warnings.sort_by(warning => {
      (warning.sheet else "", warning.name else "", warning.at else Point { x: 0, y: 0 })
    })
  }
}

fn each_once(take warnings: List<Warning>) -> List<Warning> {
  claim findings.has_no_repeats(result)
  claim every warning in old warnings { result.has(warning) }
  claim every warning in result { (old warnings).has(warning) }

  var seen = Set<Warning>()
  seen.reserve(warnings.size)
  for warning in take warnings { seen.put(warning) }

  seen.into_list()
}
