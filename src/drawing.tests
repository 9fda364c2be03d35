fn with_sheet(sheet: Str) -> Text { `{"top": "main", "sheets": {"main": ` + sheet + "}}" }

test "a sheet needs only the lists that it uses" {
  drawing = parse(with_sheet(`{"wires": [[[0, 0], [5, -5]]]}`))
  expect drawing.sheets["main"] == Sheet { wires: [(Point { x: 0, y: 0 }, Point { x: 5, y: -5 })] }
}

test "what can't be read exactly is refused" {
  part = `{"symbol": "R", "at": [0, 0]}`
  sheet = each(
    `{"junction": [[0, 0]]}`,
    `{"junctions": [[0.5, 0]]}`,
    `{"junctions": [[2147483648, 0]]}`,
    `{"no_connects": [[0, 0.5]]}`,
    `{"wires": [[[0, 0], [1, 0], [1, 1]]]}`,
    `{"parts": {"R1": {"symbol": "R", "at": [0, 0], "rotation": 45}}}`,
    `{"subsheets": {"a/b": {"sheet": "main"}}}`,
    `{"parts": {"": ` + part + "}}",
    `{"parts": {"R1": ` + part + `, "R1": ` + part + "}}",
  )
  expect parse(with_sheet(sheet)) fails json.Error { .. }
}
