import ./sample

fn board_of(sheets: Str) -> Board { Board.of(sample.with_sheets(sheets)) }

// The nets that have several pins, each as a text such as "/R1.2 /left/R1.1".
fn Board.connections(self) -> List<Text> {
  @pins.group_by(pin => pin.net).values().filter(pins => pins.size > 1).map(pins => {
    pins
      .map(
        pin => "{@parts[pin.part].path.trim_suffix("/")}/{@parts[pin.part].reference}.{pin.number}"
      )
      .join(" ")
  })
}

// Two copies of a sheet, with a label X on the R1.1 of each, and a pin X on top's R1.2 for the
// left.
fn two_copies(scope: Str) -> Board {
  board_of(
    `
      "main": {
        "parts": {"R1": {"symbol": "R", "at": [0, 0]}},
        "labels": [{"text": "X", "at": [-1, 0]}],
        "subsheets": {"left": {"sheet": "amp", "pins": {"X": [1, 0]}}, "right": {"sheet": "amp"}}},
      "amp": {
        "parts": {"R1": {"symbol": "R", "at": [0, 0]}, "R2": {"symbol": "R", "at": [0, 5]}},
        "labels": [{"text": "X", "at": [-1, 0], "scope": "SCOPE"}, {"text": "X", "at": [-1, 5]}]}
      `.replace("SCOPE", scope)
  )
}

test "a local label connects within a copy, and no further" {
  expect two_copies("local").connections() == ["/left/R1.1 /left/R2.1", "/right/R1.1 /right/R2.1"]
}

test "a port also connects to its own subsheet's pin" {
  expect two_copies("port").connections()
    == ["/R1.2 /left/R1.1 /left/R2.1", "/right/R1.1 /right/R2.1"]
}

test "a global label connects all copies, but not to local labels or pins of that name" {
  expect two_copies("global").connections() == ["/left/R1.1 /right/R1.1"]
}

test "a signal passes through a sheet that has no parts" {
  result = board_of(`
    "main": {
      "parts": {"R1": {"symbol": "R", "at": [0, 0]}},
      "subsheets": {"a": {"sheet": "middle", "pins": {"IN": [1, 0]}}}},
    "middle": {
      "wires": [[[0, 0], [9, 0]]],
      "labels": [{"text": "IN", "at": [0, 0], "scope": "port"}],
      "subsheets": {"b": {"sheet": "leaf", "pins": {"P": [9, 0]}}}},
    "leaf": {
      "parts": {"R1": {"symbol": "R", "at": [0, 0]}},
      "labels": [{"text": "P", "at": [-1, 0], "scope": "port"}]}
    `)
  expect result.connections() == ["/R1.2 /a/b/R1.1"]
  expect result.warnings.is_empty()
}
