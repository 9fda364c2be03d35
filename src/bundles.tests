fn expanded(text: Str) -> List<Name> { (parse(text) else panic("it's a bundle")).members() }

test "a bundle counts up or down, and includes both ends" {
  expect expanded("D[8..11]") == ["D8", "D9", "D10", "D11"]
  expect expanded("A_[2..0]") == ["A_2", "A_1", "A_0"]
  expect expanded("D[5..5]") == ["D5"]
  expect expanded("D[65535..0]").size == 65536
}

test "other names are ordinary" { expect parse(each("D0", "D[3]", "A..B", "..[x]")) is none }

test "a broken range is refused" {
  text = each(
    "D[0..7",
    "D[0..7]x",
    "[0..7]",
    "D[..7]",
    "D[0..]",
    "D[-1..7]",
    "D[00..07]",
    "D[0..65536]",
    "D[0...7]",
    "D[1][0..7]",
  )
  expect parse(text) fails MalformedBundle {}
}
