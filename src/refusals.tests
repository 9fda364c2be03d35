// Which drawings are refused. packages.tests has the refusals of gates.

import server/scenarios
import ./comparisons { expect_refusal_as_modeled, refusal }
import ./helpers { run_on, stopped }
import ./random_drawings { random_drawing }

test "bundles that differ in width are refused, even on a sheet that's unused" with scenarios {
  source = `
    {"top": "t", "sheets": {"t": {}, "spare": {
      "buses": [[[0, 0], [10, 0]]],
      "labels": [{"text": "D[0..7]", "at": [0, 0]}, {"text": "A[0..3]", "at": [10, 0]}]}}}
    `
  expect run_on(source)
    == stopped(1, `sheet spare: "D[0..7]" and "A[0..3]" are on one bus, but differ in width`)
}

test "a drawing is refused just if the model finds a reason, and for one of those" (seed: u64) {
  expect_refusal_as_modeled(random_drawing(seed, [:risky_edits]))
}

test "the risky drawings are refused for every reason but size, and some are accepted" {
  outcomes = List.filled_by(200, seed => refusal(random_drawing(u64(seed), [:risky_edits])))
  expect outcomes.count(outcome => outcome is none) >= 40
  expect outcomes.any(outcome => outcome is some(:unknown_top(_)))
  expect outcomes.any(outcome => outcome is some(:unknown_sheet(_, _, _)))
  expect outcomes.any(outcome => outcome is some(:contains_itself(_)))
  expect outcomes.any(outcome => outcome is some(:unknown_symbol(_, _, _)))
  expect outcomes.any(outcome => outcome is some(:pin_out_of_range(_, _)))
  expect outcomes.any(outcome => outcome is some(:malformed_bundle(_, _)))
  expect outcomes.any(outcome => outcome is some(:unequal_widths(_, _, _)))
  expect outcomes.any(outcome => outcome is some(:crossed_members(_, _)))
  expect outcomes.any(outcome => outcome is some(:hidden_pin_has_tip(_, _)))
  expect outcomes.any(outcome => outcome is some(:hidden_bundle(_, _, _)))
}
