import ./findings { Problem }
import ./helpers { messages, with_sheets }

fn board_of(sheets: Str) -> Board { Board.of(with_sheets(sheets)) }

// The nets that have several pins, each as a text such as "/R1.2 /left/R1.1".
fn Board.connections(self) -> List<Text> {
  @pins.group_by(pin => pin.net).values().filter(pins => pins.size > 1).map(pins => {
    pins
      .map(pin => "{@parts[pin.part].path.trim_suffix("/")}/{@parts[pin.part].key}.{pin.number}")
      .join(" ")
  })
}

// Two copies of a sheet, with a label X on the R1.1 of each, and a pin X on top's R1.2 for the
// left.
fn two_copies(scope: Str) -> Board {
  board_of(
    `
      "main": {
        "parts": {"R1": {"symbol": "R", "at": [0, 0]}},
        "labels": [{"text": "X", "at": [-1, 0]}],
        "subsheets": {"left": {"sheet": "amp", "pins": {"X": [1, 0]}}, "right": {"sheet": "amp"}}},
      "amp": {
        "parts": {"R1": {"symbol": "R", "at": [0, 0]}, "R2": {"symbol": "R", "at": [0, 5]}},
        "labels": [{"text": "X", "at": [-1, 0], "scope": "SCOPE"}, {"text": "X", "at": [-1, 5]}]}
      `.replace("SCOPE", scope)
  )
}

test "a local label connects within a copy, and no further" {
  expect two_copies("local").connections() == ["/left/R1.1 /left/R2.1", "/right/R1.1 /right/R2.1"]
}

test "a port also connects to its own subsheet's pin" {
  expect two_copies("port").connections()
    == ["/R1.2 /left/R1.1 /left/R2.1", "/right/R1.1 /right/R2.1"]
}

test "a global label connects all copies, but not to local labels or pins of that name" {
  expect two_copies("global").connections() == ["/left/R1.1 /right/R1.1"]
}

test "a signal passes through a sheet that has no parts" {
  result = board_of(`
    "main": {
      "parts": {"R1": {"symbol": "R", "at": [0, 0]}},
      "subsheets": {"a": {"sheet": "middle", "pins": {"IN": [1, 0]}}}},
    "middle": {
      "wires": [[[0, 0], [9, 0]]],
      "labels": [{"text": "IN", "at": [0, 0], "scope": "port"}],
      "subsheets": {"b": {"sheet": "leaf", "pins": {"P": [9, 0]}}}},
    "leaf": {
      "parts": {"R1": {"symbol": "R", "at": [0, 0]}},
      "labels": [{"text": "P", "at": [-1, 0], "scope": "port"}]}
    `)
  expect result.connections() == ["/R1.2 /a/b/R1.1"]
  expect result.warnings.is_empty()
}

// R1 taps D0 and D1 from a bus, which runs to a subsheet's pin. Inside, R1 has A4 and A5.
fn bus_into(pin: Str) -> Board {
  sheets = `
    "main": {
      "parts": {"R1": {"symbol": "R", "at": [2, 3]}},
      "buses": [[[0, 0], [9, 0]]],
      "wires": [[[1, 3], [1, 0]], [[3, 3], [3, 0]]],
      "labels": [
        {"text": "D[0..1]", "at": [0, 0]}, {"text": "D0", "at": [1, 2]}, {"text": "D1", "at": [3, 2]}],
      "subsheets": {"a": {"sheet": "chip", "pins": {"PIN": [9, 0]}}}},
    "chip": {
      "parts": {"R1": {"symbol": "R", "at": [2, 3]}},
      "buses": [[[0, 0], [3, 0]]],
      "wires": [[[1, 3], [1, 0]], [[3, 3], [3, 0]]],
      "labels": [
        {"text": "A[4..5]", "at": [0, 0], "scope": "port"},
        {"text": "A4", "at": [1, 2]}, {"text": "A5", "at": [3, 2]}]}
    `
  board_of(sheets.replace("PIN", pin))
}

test "a bus joins its bundles position by position, and its taps stay apart" {
  expect bus_into("A[4..5]").connections() == ["/R1.1 /a/R1.1", "/R1.2 /a/R1.2"]
  expect bus_into("A[5..4]").connections() == ["/R1.1 /a/R1.2", "/R1.2 /a/R1.1"]
  expect bus_into("A[4..5]").warnings.is_empty()
}

test "bundles that don't line up are refused" {
  expect bus_into("A[4..6]") fails Problem.unequal_widths("main", "D[0..1]", "A[4..6]")
  expect bus_into("A[4..]") fails Problem.malformed_bundle("main", "A[4..]")

  reversed =
    `"main": {"labels": [{"text": "D[0..1]", "at": [0, 0]}, {"text": "D[1..0]", "at": [0, 0]}]}`
  expect board_of(reversed) fails Problem.crossed_members("main", "D1")
}

test "a bus may swap members between two subsheets, but not between the pins of one" {
  sheets = `
    "main": {"buses": [[[0, 0], [9, 0]]], "subsheets": {USES}},
    "chip": {
      "parts": {"R1": {"symbol": "R", "at": [0, 0]}},
      "labels": [
        {"text": "D0", "at": [-1, 0], "scope": "port"}, {"text": "D1", "at": [1, 0], "scope": "port"}]}
    `
  two = `
    "a": {"sheet": "chip", "pins": {"D[0..1]": [0, 0]}},
    "b": {"sheet": "chip", "pins": {"D[1..0]": [9, 0]}}
    `
  expect board_of(sheets.replace("USES", two)).connections()
    == ["/a/R1.1 /b/R1.2", "/a/R1.2 /b/R1.1"]

  one = `"a": {"sheet": "chip", "pins": {"D[0..1]": [0, 0], "D[1..0]": [9, 0]}}`
  expect board_of(sheets.replace("USES", one)) fails Problem.crossed_members("main", "D1")
}

test "pins and ports that don't match are reported, member by member" {
  expect messages(bus_into("A[5..6]").warnings) == [
    "sheet main: a subsheet's pin has no port inside: a/A6",
    "sheet main: a subsheet has no pin for a port inside: a/A4",
  ]
}

test "bundles share the members that they spell alike" {
  result = board_of(`
    "main": {
      "parts": {"R1": {"symbol": "R", "at": [0, 5]}},
      "buses": [[[0, 0], [9, 0]], [[0, 1], [9, 1]]],
      "labels": [
        {"text": "D[0..15]", "at": [0, 0]}, {"text": "A[0..15]", "at": [9, 0]},
        {"text": "D1[0..3]", "at": [0, 1]}, {"text": "B[0..3]", "at": [9, 1]},
        {"text": "A12", "at": [-1, 5]}, {"text": "B2", "at": [1, 5]}]}
    `)
  expect result.connections() == ["/R1.1 /R1.2"]
  expect result.warnings.is_empty()
}
