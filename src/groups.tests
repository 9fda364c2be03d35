test "pins that share a net are grouped, and the rest are unconnected" {
  expect group_pins([7, 2, 7, 9, 2, 7])
    == Grouping { groups: [[0, 2, 5], [1, 4]], unconnected: [3] }
  expect group_pins([]) == Grouping { groups: [], unconnected: [] }
}
