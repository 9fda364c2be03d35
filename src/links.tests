test "a chain of links connects its nodes, and no others" {
  expect roots(5, [Link { a: 3, b: 4 }, Link { a: 1, b: 4 }]) == [0, 1, 2, 1, 1]
  expect roots(2, [Link { a: 1, b: 1 }]) == [0, 1]
  expect roots(0, []).is_empty()
}
