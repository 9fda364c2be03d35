import ./helpers { messages, with_sheets }

fn circuit(sheet: Str) -> Circuit {
  source = with_sheets(`"main": ` + sheet)
  Circuit.of("main", source.sheets["main"], source.symbols)
}

fn Circuit.joined_taps(self) -> List<Point> {
  @warnings.filter(warning => warning.kind == :joined_taps).filter_map(warning => warning.at)
}

fn Circuit.warnings_at(self, point: Point) -> List<Text> {
  @warnings.filter(warning => warning.at == point).map(warning => "{warning.kind.name}")
}

test "a wire reaches the pin that the rotation put there" {
  result = circuit(`
    {"wires": [[[1, 0], [5, 1]]], "parts": {
      "R1": {"symbol": "R", "at": [0, 0]},
      "R2": {"symbol": "R", "at": [5, 0], "rotation": 270}}}
    `)
  nodes = result.pins.map(pin => pin.node)
  expect nodes[1] == nodes[2] and Set.of(nodes).size == 3
  expect result.warnings.is_empty()
}

test "pins that touch need no wire" {
  result = circuit(`
    {"parts": {
      "R1": {"symbol": "R", "at": [0, 0]},
      "R2": {"symbol": "R", "at": [2, 0], "mirror": true}}}
    `)
  expect result.pins[1].node == result.pins[3].node
}

test "a dangling wire and an empty one are reported" {
  result = circuit(`
    {"wires": [[[1, 0], [4, 0]], [[9, 9], [9, 9]]],
      "parts": {"R1": {"symbol": "R", "at": [0, 0]}}}
    `)
  expect messages(result.warnings) == [
    "sheet main at [4, 0]: a wire's end touches nothing",
    "sheet main at [9, 9]: a line has no length, and is ignored",
  ]
}

test "a part that can't be placed is refused" {
  expect circuit(`{"parts": {"C1": {"symbol": "C", "at": [0, 0]}}}`) fails Problem.unknown_symbol(
    "main",
    "C1",
    "C",
  )
  expect circuit(
    `{"parts": {"R1": {"symbol": "R", "at": [2147483647, 0]}}}`
  ) fails Problem.pin_out_of_range("main", "R1")
}

test "a tap is reported unless it carries a member of its bus" {
  result = circuit(`
    {"buses": [[[0, 0], [9, 0]]],
      "wires": [[[1, 3], [1, 0]], [[2, 3], [2, 0]], [[3, 3], [3, 0]]],
      "labels": [
        {"text": "D[0..1]", "at": [0, 0]}, {"text": "D1", "at": [1, 3]}, {"text": "D2", "at": [2, 3]}]}
    `)
  expect messages(result.warnings) == [
    "sheet main at [3, 3]: a wire's end touches nothing",
    "sheet main at [9, 0]: a bus's end touches nothing",
    "sheet main at [2, 0]: a wire ends on a bus, but has no label of one of its members",
    "sheet main at [3, 0]: a wire ends on a bus, but has no label of one of its members",
  ]
}

test "a label is reported if it misses, or is a bundle's on a wire" {
  result = circuit(`
    {"parts": {"R1": {"symbol": "R", "at": [0, 0]}},
      "wires": [[[1, 0], [5, 0]]],
      "subsheets": {"a": {"sheet": "amp", "pins": {"IN": [5, 0], "Q[0..1]": [7, 7], "NC": [8, 8]}}},
      "labels": [
        {"text": "ON_PIN", "at": [-1, 0]}, {"text": "ON_WIRE", "at": [2, 0]},
        {"text": "B[0..1]", "at": [7, 7]},
        {"text": "MISSED", "at": [2, 1]}, {"text": "D[0..1]", "at": [3, 0]}]}
    `)
  expect messages(result.warnings) == [
    "sheet main at [2, 1]: a label has nothing of its kind to name: MISSED",
    `sheet main at [3, 0]: a label has nothing of its kind to name: "D[0..1]"`,
  ]
}

test "a local label with a global's name is reported, unless they're wired together" {
  result = circuit(`
    {"parts": {"R1": {"symbol": "R", "at": [0, 0]}},
      "labels": [
        {"text": "A", "at": [-1, 0]}, {"text": "A", "at": [-1, 0], "scope": "global"},
        {"text": "B", "at": [-1, 0]}, {"text": "B", "at": [1, 0], "scope": "global"}]}
    `)
  expect messages(result.warnings)
    == ["sheet main: a local label isn't wired to the global one of the same name: B"]
}

test "a wrong tap is reported, wherever on the wire its label sits" {
  sheet = `
    {"parts": {"R1": {"symbol": "R", "at": [0, 0]}},
      "wires": [[[1, 0], [3, 0]]],
      "buses": [[[3, -2], [3, 5]]],
      "labels": [
        {"text": "D[0..7]", "at": [3, -2]}, {"text": "D[0..7]", "at": [3, 5]},
        {"text": "D9", "at": PLACE}]}
    `
  expect messages(circuit(sheet.replace("PLACE", each("[1, 0]", "[2, 0]", "[3, 0]"))).warnings)
    == ["sheet main at [3, 0]: a wire ends on a bus, but has no label of one of its members"]
}

test "a bus may stop at a labeled tap, and any of a tap's labels may be the member" {
  result = circuit(`
    {"parts": {"R1": {"symbol": "R", "at": [0, 0]}, "R2": {"symbol": "R", "at": [0, 2]}},
      "wires": [[[1, 0], [3, 0]], [[1, 2], [3, 2]]],
      "buses": [[[3, 0], [3, 5]]],
      "labels": [
        {"text": "D[0..7]", "at": [3, 5]}, {"text": "D0", "at": [3, 0]},
        {"text": "STROBE", "at": [3, 2]}, {"text": "D0", "at": [2, 2]}]}
    `)
  nodes = result.pins.map(pin => pin.node)
  expect nodes[1] == nodes[3] and Set.of(nodes).size == 3
  expect messages(result.warnings) == []
}

test "a labeled end on buses that cross with no dot is doubtful, and doesn't dangle" {
  result = circuit(`
    {"parts": {"R1": {"symbol": "R", "at": [0, 0]}},
      "wires": [[[1, 0], [3, 2]]],
      "buses": [[[3, 0], [3, 4]], [[2, 2], [4, 2]]],
      "labels": [
        {"text": "D[0..1]", "at": [3, 0]}, {"text": "D[0..1]", "at": [3, 4]},
        {"text": "E[0..1]", "at": [2, 2]}, {"text": "E[0..1]", "at": [4, 2]},
        {"text": "D0", "at": [3, 2]}]}
    `)
  expect messages(result.warnings) == [
    "sheet main at [3, 2]: lines cross with no dot, so what ends here joins none that goes straight on",
  ]
}

test "a labeled end that meets a pin, a subsheet's pin or another wire isn't a tap" {
  result = circuit(`
    {"parts": {"R1": {"symbol": "R", "at": [0, 0]}},
      "wires": [[[1, 0], [1, 2]], [[3, 0], [3, 2]], [[5, 0], [5, 2]], [[5, 0], [7, 2]]],
      "buses": [[[0, 0], [9, 0]]],
      "subsheets": {"a": {"sheet": "amp", "pins": {"IN": [3, 0]}}},
      "labels": [
        {"text": "D[0..1]", "at": [0, 0]}, {"text": "D[0..1]", "at": [9, 0]},
        {"text": "A", "at": [1, 0]}, {"text": "A", "at": [1, 2]},
        {"text": "B", "at": [3, 0]}, {"text": "B", "at": [3, 2]},
        {"text": "C", "at": [5, 0]}, {"text": "C", "at": [5, 2]}, {"text": "C", "at": [7, 2]}]}
    `)
  expect messages(result.warnings) == []
}

test "two wires that both bend where they cross are reported" {
  // The export cut an X at the whole point nearest to its middle.
  result = circuit(`
    {"wires": [
      [[0, 0], [50, 35]], [[50, 35], [101, 71]], [[0, 71], [50, 35]], [[50, 35], [101, 0]]]}
    `)
  expect result.warnings_at(Point { x: 50, y: 35 }) == ["doubtful_junction"]
}

type Near = i32 where -2 <= it <= 2

// The harm, with no rule for what a crossing is: two wires share just the point where each may
// bend.
test "two wires that meet with no dot are never joined in silence" (tips: [(Near, Near); 4]) {
  middle = Point { x: 0, y: 0 }
  ends = tips.map(((x, y)) => Point { x, y })
  directions = Set.of(tips.map(((x, y)) => F64(y).atan2(F64(x)).to_fixed(3)))
  if ends.has(middle) or directions.size < 4 { return }

  symbols: Map<Name, Symbol> =
    Map.of_pairs([("X", Symbol { pins: Map.of(ends, end => ("{end}", end)) })])
  var sheet = Sheet { wires: ends.map(end => (middle, end)) }
  sheet.parts["X1"] = drawing.Part { symbol: "X", at: middle }
  result = Circuit.of("main", sheet, symbols)

  nets = Set.of(result.pins.map(pin => pin.node))
  expect 1 <= nets.size <= 2
  expect result.warnings_at(middle)
    == [if nets.size == 1 { "doubtful_junction" } else { "doubtful_crossing" }]
}

test "taps are joined on a bus's end or on buses that cross, and the buses' warnings stay the same" {
  sheet = `
    {"wires": [[[-2, 0], [0, 0]], [[0, 0], [2, 0]]],
      "buses": BUSES,
      "labels": [{"text": "D0", "at": [-2, 0]}, {"text": "D8", "at": [2, 0]}]}
    `
  middle = Point { x: 0, y: 0 }
  ending = circuit(sheet.replace("BUSES", "[[[0, 0], [0, 2]]]"))
  crossing = circuit(sheet.replace("BUSES", "[[[0, -2], [0, 2]], [[-2, -2], [2, 2]]]"))
  expect ending.warnings_at(middle) == ["dangling_bus", "joined_taps"]
  expect crossing.warnings_at(middle) == ["joined_taps"]
  expect ending.joined_taps() == [middle] and crossing.joined_taps() == [middle]
}

test "taps that go straight on across a third wire get the crossing's warning" {
  result = circuit(`
    {"wires": [[[-2, 0], [0, 0]], [[0, 0], [2, 0]], [[-2, -2], [2, 2]]],
      "buses": [[[0, -2], [0, 2]]],
      "labels": [{"text": "D0", "at": [-2, 0]}, {"text": "D8", "at": [2, 0]}]}
    `)
  expect result.joined_taps() == []
  expect result.warnings_at(Point { x: 0, y: 0 }) == ["doubtful_crossing"]
}
