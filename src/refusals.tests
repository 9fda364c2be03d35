// Which drawings are refused. packages.tests has the refusals of gates.

import server/scenarios
import ./helpers { run_on, stopped }

test "bundles that differ in width are refused, even on a sheet that's unused" with scenarios {
  source = `
    {"top": "t", "sheets": {"t": {}, "spare": {
      "buses": [[[0, 0], [10, 0]]],
      "labels": [{"text": "D[0..7]", "at": [0, 0]}, {"text": "A[0..3]", "at": [10, 0]}]}}}
    `
  expect run_on(source)
    == stopped(1, `sheet spare: "D[0..7]" and "A[0..3]" are on one bus, but differ in width`)
}
