fn drawn(names: [Str]) -> List<Wish> { names.map(name => Wish { name, drawn: name }) }

test "a name that fits and is free stays as it is" {
  expect assign(drawn(["+3.3V", "clk", "A-B_1"]), 5) == ["+3.3V", "clk", "A-B_1"]
}

test "other characters become underscores" {
  expect assign(drawn(["~RST", "/RST", "10 µA"]), 8) == ["_RST", "_RST_2", "10__A"]
}

test "names that shorten to the same text get numbers" {
  expect assign(drawn(["SENSOR_LEFT", "SENSOR_RIGHT", "sensor_top"]), 6)
    == ["SENSOR", "SENS_2", "sens_3"]
}

test "a changed or made-up name never takes one that was drawn" {
  expect assign(drawn(["CLOCK_IN", "CLOCK_OUT", "CLOCK", "CLO_2"]), 5)
    == ["CLO_3", "CLO_4", "CLOCK", "CLO_2"]
  expect assign([Wish { name: "R1_a", drawn: "R1" }, Wish { name: "R1_A", drawn: "R1_A" }], 9)
    == ["R1_a_2", "R1_A"]
}

test "a drawn name is set aside in either case, even if nothing asks for it" {
  (drawn_name, rival, instead) = each(
    ("r1_2", Wish { name: "R1 2", drawn: "R1 2" }, "R1_2_2"),
    ("R1_A", Wish { name: "R1_a", drawn: "R1" }, "R1_a_2"),
    ("N_R1_1", Wish { name: "N_R1_1", drawn: none }, "N_R1_1_2"),
    ("r1_2", Wish { name: "R1", drawn: "R1" }, "R1_3"),
  )
  repeated = Wish { name: "{drawn_name}_b", drawn: drawn_name }
  expect assign(drawn(["R1"]) + [rival, repeated], 9) == ["R1", instead, "{drawn_name}_b"]
}

test "a whole name goes ahead of a cut, a numbered or an unlabeled one, and counts characters" {
  expect assign(drawn(["A_BCD", "AµBC"]), 4) == ["A__2", "A_BC"]
  expect assign(drawn(["A", "a", "A 2"]), 4) == ["A", "a_3", "A_2"]
  expect assign([Wish { name: "N_1", drawn: none }] + drawn(["n 1"]), 5) == ["N_1_2", "n_1"]
}

test "the stem gives way as the number grows, until there's no room" {
  names = assign(List.filled(99, Wish { name: "DATA", drawn: "DATA" }), 4)
  expect [names[0], names[1], names[8], names[9], names[98]]
    == ["DATA", "DA_2", "DA_9", "D_10", "D_99"]
  expect assign(List.filled(100, Wish { name: "DATA", drawn: "DATA" }), 4) fails OutOfNames { .. }
}

type RoomyLength = Int where 6 <= it <= 12

test "any wishes get names, and a drawn one changes only if it has to" (
  asked: List<(Wish, Bool)>,
  max_length: RoomyLength,
) {
  wishes = asked.map(((wish, is_as_drawn)) => if is_as_drawn {
    Wish { ..wish, drawn: wish.name }
  } else {
    wish
  })

  names = assign(wishes, max_length)
  for at, wish in wishes {
    has_rival = wishes[..at].any(other => other.name.equals_no_case_ascii(wish.name))
    if wish.drawn == wish.name and is_acceptable(wish.name, max_length) and not has_rival {
      expect names[at] == wish.name
    }
  }
}
