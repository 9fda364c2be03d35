fn drawn(names: [Str]) -> List<Wish> { names.map(name => Wish { name, is_drawn: true }) }

test "a name that fits and is free stays as it is" {
  expect assign(drawn(["+3.3V", "clk", "A-B_1"]), 5) == ["+3.3V", "clk", "A-B_1"]
}

test "other characters become underscores" {
  expect assign(drawn(["~RST", "/RST", "10 µA"]), 8) == ["_RST", "_RST_2", "10__A"]
}

test "names that shorten to the same text get numbers" {
  expect assign(drawn(["SENSOR_LEFT", "SENSOR_RIGHT", "sensor_top"]), 6)
    == ["SENSOR", "SENS_2", "sens_3"]
}

test "a changed or made-up name never takes one that was drawn" {
  expect assign(drawn(["CLOCK_IN", "CLOCK_OUT", "CLOCK", "CLO_2"]), 5)
    == ["CLO_3", "CLO_4", "CLOCK", "CLO_2"]
  expect assign([Wish { name: "R1_a", is_drawn: false }, Wish { name: "R1_A", is_drawn: true }], 9)
    == ["R1_a_2", "R1_A"]
}

test "the stem gives way as the number grows, until there's no room" {
  names = assign(List.filled(99, Wish { name: "DATA", is_drawn: true }), 4)
  expect [names[0], names[1], names[8], names[9], names[98]]
    == ["DATA", "DA_2", "DA_9", "D_10", "D_99"]
  expect assign(List.filled(100, Wish { name: "DATA", is_drawn: true }), 4) fails OutOfNames { .. }
}

type RoomyLength = Int where 6 <= it <= 12

test "any wishes get names, and a drawn one changes only if it has to" (
  wishes: List<Wish>,
  max_length: RoomyLength,
) {
  names = assign(wishes, max_length)
  for at, wish in wishes {
    has_rival = wishes[..at].any(other => other.name.equals_no_case_ascii(wish.name))
    if wish.is_drawn and is_acceptable(wish.name, max_length) and not has_rival {
      expect names[at] == wish.name
    }
  }
}
