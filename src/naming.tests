// The names that a board's parts and groups get. names.tests has the three rounds by themselves.

import server/scenarios
import ./comparisons { Length, Written }
import ./helpers { convert, expect_list, messages, run_on, stereo, stopped, summary }
import ./model
import ./random_drawings { random_drawing }

test "each copy has its own parts and groups, and only repeated parts are renamed" {
  list = convert(stereo)
  expect list.parts.map(part => part.name)
    == ["R1", "R1_left", "R2_left", "R1_right", "R2_right", "R9"]
  expect summary(list)
    == ["N_R1_left_2: R1_left.2 R2_left.1", "N_R1_right_2: R1_right.2 R2_right.1"]
  expect list.unconnected.size == 8
  expect messages(list.renamed) == [
    "renamed part R1 in /left to R1_left",
    "renamed part R2 in /left to R2_left",
    "renamed part R1 in /right to R1_right",
    "renamed part R2 in /right to R2_right",
  ]
}

test "shortened names stay apart" {
  expect summary(convert(stereo, 3)) == ["N_R: R1_.2 R2_.1", "N_2: R_2.2 R_3.1"]
}

test "groups follow their first labels, and the earlier gets a name that both want" {
  sheets = `
    "main": {"subsheets": {"b": {"sheet": "ch"}, "a": {"sheet": "ch"}}},
    "ch": {
      "parts": {"R1": {"symbol": "R", "at": [0, 0]}, "R2": {"symbol": "R", "at": [0, 2]}},
      "wires": [[[-1, 0], [-1, 2]], [[1, 0], [1, 2]]],
      "labels": [{"text": "SENSE", "at": [1, 1]}, {"text": "FB", "at": [-1, 1]}]}
    `
  expect summary(convert(sheets, 5)) == [
    "FB_a: R1_a.1 R2_a.1",
    "FB_b: R1_b.1 R2_b.1",
    "SENSE: R1_a.2 R2_a.2",
    "SEN_2: R1_b.2 R2_b.2",
  ]
}

test "a repeated reference isn't given to another part that's shortened to it" {
  sheets = `
    "main": {
      "parts": {"R100": {"symbol": "R", "at": [0, 0]}},
      "subsheets": {"a": {"sheet": "ch"}, "b": {"sheet": "ch"}}},
    "ch": {"parts": {"R10": {"symbol": "R", "at": [0, 0]}}}
    `
  list = convert(sheets, 3)
  expect list.parts.map(part => part.name) == ["R_2", "R10", "R_3"]
  expect messages(list.renamed)
    == ["renamed part R100 in / to R_2", "renamed part R10 in /b to R_3"]
}

test "a repeated label isn't given to another group that's shortened to it" {
  sheets = `
    "main": {
      "parts": {"R1": {"symbol": "R", "at": [0, 0]}, "R2": {"symbol": "R", "at": [0, 20]}},
      "wires": [[[1, 0], [1, 20]]],
      "labels": [{"text": "SENSE_HI", "at": [1, 10]}],
      "subsheets": {"a": {"sheet": "ch"}, "b": {"sheet": "ch"}}},
    "ch": {
      "parts": {"R3": {"symbol": "R", "at": [0, 0]}, "R4": {"symbol": "R", "at": [0, 20]}},
      "wires": [[[1, 0], [1, 20]]],
      "labels": [{"text": "SENSE", "at": [1, 10]}]}
    `
  list = convert(sheets, 5)
  expect summary(list) == ["SEN_2: R1.2 R2.2", "SENSE: R3_a.2 R4_a.2", "SEN_3: R3_b.2 R4_b.2"]
  expect messages(list.renamed)[4..]
    == ["renamed group SENSE_HI in / to SEN_2", "renamed group SENSE in /b to SEN_3"]
}

test "each channel whose name fits keeps it, ahead of those that are numbered" with scenarios {
  report = expect_list("naming/twelve_channels", "--max-name 8")
  expect report.contains("renamed group OUT in /ch_2 to OUT_ch_2\n")
}

test "drawn names go first, then whole names, and then those that are cut or numbered"
    with scenarios {
  expect expect_list("naming/three_rounds", "--max-name 6 --quiet") == ""
}

test "a drawing is refused if there's no room to number a name" with scenarios {
  source = `
    {"top": "t", "symbols": {"P": {"pins": {"1": [0, 0]}}}, "sheets": {"t": {"parts": {
      "R10": {"symbol": "P", "at": [0, 0]}, "R11": {"symbol": "P", "at": [10, 0]}}}}}
    `
  expect run_on(source, "--max-name 2") == stopped(1, "--max-name 2 leaves no free name for R11")
}

// On random drawings

test "the written names are short and distinct, and each change is reported" (
  seed: u64,
  max_length: Length,
) {
  written = Written.of(random_drawing(seed), max_length)
  for given in [written.parts.map(part => part.name), written.groups.map(group => group.name)] {
    expect given.all(name => name.size <= max_length)
    expect Set.of(given.map(name => name.upper_ascii())).size == given.size
  }

  drawn_and_given = written.parts.map(part => ("{part.reference}", part.name))
    + written.groups.filter_map(group => ("{try group.labels.first()?.text}", group.name))
  expect written.renamed.map(rename => (rename.from, rename.to))
    == drawn_and_given.filter(((drawn, given)) => drawn != given)
}

test "parts and groups get the names that the model gives them" (seed: u64) {
  max_length = each(4..8)
  written = Written.of(random_drawing(seed, [:rival_names]), max_length)
  parts = written.parts.map(part => model.Unnamed { text: part.reference, path: part.path })
  groups = written.groups.map(group => {
    if group.labels.first() is some(label) {
      model.Unnamed { text: label.text, path: label.path }
    } else {
      pin = group.pins[0]
      model.Unnamed { text: "N_{pin.part}_{pin.pin}", path: none, is_drawn: false }
    }
  })

  expect written.parts.map(part => part.name) == model.chosen_names(parts, max_length)
  expect written.groups.map(group => group.name) == model.chosen_names(groups, max_length)
}

// Each labeled group's name, with the pins that it names.
fn labeled_groups(written: Written) -> List<(Text, List<Text>)> {
  written.groups.filter(group => not group.labels.is_empty()).map(group => {
    (group.name, group.pins.map(pin => written.model_key(pin.part, pin.pin)).sorted())
  })
}

test "listing subsheets in another order renames no labeled group" (
  seed: u64,
  max_length: Length,
  is_reversed: [Bool; 2],
) {
  source = random_drawing(seed)
  var reordered = copy source
  for at, name in ["top", "middle"] {
    if is_reversed[at] {
      entries = source.sheets[name].subsheets.map((key, subsheet) => (key, subsheet))
      reordered.sheets[name].subsheets = Map.of_pairs(entries.reversed())
    }
  }

  expect labeled_groups(Written.of(reordered, max_length))
    == labeled_groups(Written.of(source, max_length))
}
