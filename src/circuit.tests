import ./sample

fn circuit(sheet: Str) -> Circuit {
  source = sample.with_sheets(`"main": ` + sheet)
  Circuit.of("main", source.sheets["main"], source.symbols)
}

fn Circuit.messages(self) -> List<Text> { @warnings.map(warning => "{warning}") }

test "a wire reaches the pin that the rotation put there" {
  result = circuit(`
    {"wires": [[[1, 0], [5, 1]]], "parts": {
      "R1": {"symbol": "R", "at": [0, 0]},
      "R2": {"symbol": "R", "at": [5, 0], "rotation": 270}}}
    `)
  nodes = result.pins.map(pin => pin.node)
  expect nodes[1] == nodes[2] and Set.of(nodes).size == 3
  expect result.warnings.is_empty()
}

test "pins that touch need no wire" {
  result = circuit(`
    {"parts": {
      "R1": {"symbol": "R", "at": [0, 0]},
      "R2": {"symbol": "R", "at": [2, 0], "mirror": true}}}
    `)
  expect result.pins[1].node == result.pins[3].node
}

test "a dangling wire and an empty one are reported" {
  result = circuit(`
    {"wires": [[[1, 0], [4, 0]], [[9, 9], [9, 9]]],
      "parts": {"R1": {"symbol": "R", "at": [0, 0]}}}
    `)
  expect result.messages() == [
    "sheet main at [4, 0]: a wire's end touches nothing",
    "sheet main at [9, 9]: a line has no length, and is ignored",
  ]
}

test "a part that can't be placed is refused" {
  expect circuit(`{"parts": {"C1": {"symbol": "C", "at": [0, 0]}}}`) fails Problem.unknown_symbol(
    "main",
    "C1",
    "C",
  )
  expect circuit(
    `{"parts": {"R1": {"symbol": "R", "at": [2147483647, 0]}}}`
  ) fails Problem.pin_out_of_range("main", "R1")
}
