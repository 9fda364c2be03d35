// Which pins are connected, on random drawings. wiring.tests, circuit.tests and board.tests have
// the examples.

import ./comparisons { Length, Written, expect_connections }
import ./drawing { Drawing }
import ./model { Model }
import ./random_drawings { random_drawing }

test "every pin is listed once, with just the pins that the model connects it to" (
  seed: u64,
  max_length: Length,
) {
  source = random_drawing(seed)
  expect_connections(Written.of(source, max_length), Model.of(source))
}

// Whether fewer pins are connected once the bundles of this width lose their labels.
fn joins_pins_by_bundle(source: Drawing, width: Int) -> Bool {
  var without = copy source
  for _, edit sheet in without.sheets {
    sheet.labels.retain(label => model.members(label.text).size != width)
  }

  Written.of(without, 16).groups.sum(group => group.pins.size)
    < Written.of(source, 16).groups.sum(group => group.pins.size)
}

test "the random drawings connect pins through bundles of each width" {
  width = each(1..5)
  seeds = List.filled_by(40, seed => u64(seed))
  expect seeds.any(seed => joins_pins_by_bundle(random_drawing(seed), width))
}
