import json
import server/scenarios
import ./comparisons { Written, expect_as_modeled, expect_refusal_as_modeled, refusal }
import ./entries { Gate }
import ./helpers { convert, expect_list, messages }
import ./model
import ./netlist { Netlist }
import ./random_drawings { random_drawing }

// A and B are two gates of one package, and C is a plain part. Each has one pin to the left of its
// origin, and one to the right. P and Q share pin 8, at their origins, and H has it hidden.
const gate_symbols = `
  "A": {"pins": {"1": [-1, 0], "2": [1, 0]}},
  "B": {"pins": {"3": [-1, 0], "4": [1, 0]}},
  "C": {"pins": {"1": [-1, 0], "2": [1, 0]}},
  "P": {"pins": {"8": [0, 0]}, "shared": ["8"]},
  "Q": {"pins": {"7": [1, 0], "8": [0, 0]}, "shared": ["8", "8"]},
  "H": {"pins": {}, "hidden": {"8": "VCC"}},
  "UNSHARED": {"pins": {"8": [0, 0]}}
  `

fn with_gates(sheets: Str) -> Netlist { convert(sheets, symbols: gate_symbols) }

// Two parts on the top sheet, with more fields for each.
fn pair(first: Str, second: Str) -> Netlist {
  sheets = `
    "main": {"parts": {
      "U1": {"symbol": "A", "at": [0, 0]FIRST},
      "U1B": {"symbol": "B", "at": [2, 0]SECOND}}}
    `
  with_gates(sheets.replace("FIRST", first).replace("SECOND", second))
}

const in_u1 = `, "package": "U1"`
const in_global_u1 = `, "package": "U1", "scope": "global"`

const twice = `
  "main": {"subsheets": {USES}},
  "amp": {"parts": {
    "U1A": {"symbol": "A", "at": [0, 0], "package": "U1", "scope": "SCOPE"},
    "U1B": {"symbol": "B", "at": [5, 0], "package": "U1", "scope": "SCOPE"}}}
  `

// Gates of U1 with these symbols, at x = 0, 10, 20 and so on, and more fields for their sheet.
fn row(symbols: [Str], fields: Str = "") -> Netlist {
  gates = List.filled_by(symbols.size, at => {
    `"gN": {"symbol": "SYMBOL", "at": [N0, 0], "package": "U1"}`
      .replace("N0", "{10 * at}")
      .replace("gN", "g{at}")
      .replace("SYMBOL", symbols[at])
  })

  with_gates(`"main": {"parts": {` + gates.join(", ") + "}" + fields + "}")
}

fn labels(first: Str, second: Str) -> Text {
  `, "labels": [{"at": [0, 0], "text": ` + first + `}, {"at": [10, 0], "text": ` + second + "}]"
}

// Gates make one part

test "a package's gates are one part, with the value and the footprint that any of them gives" {
  list = pair(in_u1 + `, "value": "TL072"`, in_u1 + `, "scope": "local", "footprint": "SO-8"`)
  expect list.parts == [
    entries.Part {
      name: "U1",
      path: "/",
      reference: "U1",
      symbol: none,
      gates: [
        Gate { name: "U1", path: "/", symbol: "A" },
        Gate { name: "U1B", path: "/", symbol: "B" },
      ],
      value: "TL072",
      footprint: "SO-8",
    },
  ]
  expect json.encode(list.groups[0].pins) == `[{"part":"U1","pin":"2"},{"part":"U1","pin":"3"}]`
}

test "nothing is guessed from a key, and a package's case matters" {
  expect pair("", "").parts.map(part => part.name) == ["U1", "U1B"]
  expect pair(in_u1, `, "package": "u1"`).parts.map(part => part.name) == ["U1", "u1_2"]
}

test "each copy has its own local package, and can't have a global one" {
  sheets = twice.replace("USES", `"a": {"sheet": "amp"}, "b": {"sheet": "amp"}`)
  expect with_gates(sheets.replace("SCOPE", "local")).parts.map(part => part.name)
    == ["U1_a", "U1_b"]
  expect with_gates(sheets.replace("SCOPE", "global")) fails Problem.global_gate_copied("amp", "U1")
}

test "a global package has no path, even where it has to be renamed" {
  list = with_gates(`
    "main": {
      "parts": {"U1": {"symbol": "C", "at": [0, 0]}},
      "subsheets": {"a": {"sheet": "one"}, "b": {"sheet": "other"}}},
    "one": {"parts": {"X": {"symbol": "A", "at": [0, 0], "package": "U1", "scope": "global"}}},
    "other": {"parts": {"X": {"symbol": "B", "at": [0, 0], "package": "U1", "scope": "global"}}}
    `)
  expect list.parts.map(part => (part.name, part.path)) == [("U1", "/"), ("U1_2", none)]
  expect json.encode(list.renamed) == `[{"kind":"part","from":"U1","to":"U1_2"}]`
}

test "a global package has gates on several sheets, apart from a local one and an unused sheet"
    with scenarios {
  _ = expect_list("packages/global_on_several_sheets")
}

// Shared pins

test "a dual op-amp is one part, and its supply is wired on either gate" with scenarios {
  _ = expect_list("packages/dual_op_amp")
}

test "a pin that's wired only to itself is unconnected, and stands at its first place" {
  list = row(["P", "A", "Q"], `, "wires": [[[0, 0], [0, 5]], [[0, 5], [20, 0]]]`)
  expect list.groups == [] and list.unconnected.map(pin => pin.pin) == ["8", "1", "2", "7"]
}

const joined_by_8 = "board: a shared pin joins separate circuits: U1/8"

test "a shared pin between two labels is reported, unless they're connected anyway" {
  expect messages(row(["P", "Q"], labels(`"A"`, `"B"`)).warnings) == [joined_by_8]
  expect messages(row(["P", "Q"], labels(`"A"`, `"A"`)).warnings) == []
}

test "joined_globals follows a shared pin, but a sheet's own warnings don't" {
  expect messages(row(["P", "Q", "H"], labels(`"VCC"`, `"GND", "scope": "global"`)).warnings) == [
    "sheet main: a local label isn't wired to the global one of the same name: VCC",
    `board: different global labels are connected: "GND, VCC"`,
    joined_by_8,
  ]
}

test "a wire is a circuit if it reaches another pin, and not just the same pin of another gate" {
  expect messages(row(["P", "P", "H"], `, "wires": [[[0, 0], [10, 0]]]`).warnings) == []
  expect messages(row(["P", "A", "H"], `, "wires": [[[0, 0], [9, 0]]]`).warnings) == [joined_by_8]
}

test "a shared pin that joins two supplies is reported, in just the copy where it does"
    with scenarios {
  _ = expect_list("packages/two_supplies_in_one_copy")
}

// Refusals

test "gates that give different values or footprints are refused" {
  expect pair(in_u1 + `, "value": "TL072"`, in_u1 + `, "value": ""`) fails Problem.different_values(
    "U1",
    "/",
    "U1B",
  )
  expect pair(
    in_u1 + `, "footprint": "SO-8"`,
    in_u1 + `, "footprint": "so-8"`,
  ) fails Problem.different_footprints("U1", "/", "U1B")
}

test "gates with different footprints are refused, by the package's name and the later gate's key" {
  sheets = `
    "main": {"parts": {
      "first": {"symbol": "A", "at": [0, 0], "package": "U7", "footprint": "DIP-14"},
      "second": {"symbol": "B", "at": [50, 0], "package": "U7", "footprint": "SO-14"}}}
    `
  expect with_gates(sheets) fails Problem.different_footprints("U7", "/", "second")
}

test "a sheet can't give one reference to two kinds of part" {
  (first, second) = each(("", in_u1), ("", in_global_u1), (in_u1, in_global_u1))
  expect pair(first, second) fails Problem.reference_reused("main", "U1")
}

test "a gate's scope is local or global, and a plain part has none" {
  expect pair(in_u1 + `, "scope": "port"`, "") fails json.Error { .. }
  expect pair(
    "",
    each(`, "scope": "local"`, `, "scope": "global"`),
  ) fails Problem.scope_without_package("main", "U1B")
}

test "a global gate is refused on a sheet that's copied further up" {
  sheets = `
    "main": {"subsheets": {"a": {"sheet": "m"}, "b": {"sheet": "m"}}},
    "m": {"subsheets": {"p": {"sheet": "s"}}},
    "s": {"parts": {"supply": {"symbol": "PWR", "at": [0, 0], "package": "U7", "scope": "global"}}}
    `
  symbols = `"PWR": {"pins": {"14": [0, 10], "7": [0, -10]}, "shared": ["14", "7"]}`
  expect convert(sheets, symbols: symbols) fails Problem.global_gate_copied("s", "U7")
}

test "a gate that's drawn twice is refused, unless its sheet is unused" {
  sheets = twice.replace("SCOPE", "local").replace(`"B"`, `"A"`)
  expect with_gates(sheets.replace("USES", `"a": {"sheet": "amp"}`)) fails Problem.unshared_pin(
    "U1",
    "/a",
    "U1B",
    "1",
  )
  expect with_gates(sheets.replace("USES", "")).parts == []
}

test "one gate that's drawn twice is refused, though some of its pins are shared" {
  sheets = `
    "main": {"parts": {
      "first": {"symbol": "A", "at": [0, 0], "package": "U7"},
      "second": {"symbol": "A", "at": [50, 0], "package": "U7"}}}
    `
  symbols = `
    "A": {
      "pins": {"1": [10, 0], "2": [-10, 5], "3": [-10, -5], "4": [0, -10], "8": [0, 10]},
      "shared": ["4", "8"]}
    `
  expect convert(sheets, symbols: symbols) fails Problem.unshared_pin("U7", "/", "second", "1")
}

test "a number has to be shared on every gate that has it" {
  expect row(["UNSHARED", "P"]) fails Problem.unshared_pin("U1", "/", "g0", "8")
  expect row(["H", "P", "UNSHARED"]) fails Problem.unshared_pin("U1", "/", "g2", "8")
}

test "a shared number has to be among the symbol's pins, even if it's unused" {
  source = `{"top": "t", "sheets": {"t": {}}, "symbols": {"S": {"pins": {}, "shared": ["8"]MORE}}}`
  more = each("", `, "hidden": {"8": "VCC"}`)
  expect Netlist.of(
    drawing.parse(source.replace("MORE", more)),
    32,
  ) fails Problem.unknown_shared_pin("S", "8")
}

// On random drawings

test "packages get the model's connections, labels and warnings" (seed: u64) {
  expect_as_modeled(random_drawing(seed, [:hidden_pins, :gates]))
}

test "the parts and their gates are the model's, in its order" (seed: u64) {
  source = random_drawing(seed, [:hidden_pins, :gates])
  (written, expected) = (Written.of(source, 16).parts, model.parts(source))
  expect written.size == expected.size
  for at, part in written {
    (drawn, first) = (expected[at], expected[at][0])
    expect "{part.path else "global"} {part.reference}" == first.owner()
    expect part.value == drawn.filter_map(each => each.part.value).first()
    expect part.footprint == drawn.filter_map(each => each.part.footprint).first()
    if first.part.package is none {
      expect part.symbol == first.part.symbol and part.gates is none
    } else {
      gates = drawn.map(each => Gate { name: each.key, path: each.path, symbol: each.part.symbol })

      expect part.symbol is none and part.gates == gates
    }
  }

  unnamed = written.map(part => model.Unnamed { text: part.reference, path: part.path })
  expect written.map(part => part.name) == model.chosen_names(unnamed, 16)
}

test "gates are refused just if the model finds a reason, and for one of those" (seed: u64) {
  expect_refusal_as_modeled(random_drawing(seed, [:hidden_pins, :gates, :risky_gate]))
}

test "the risky gates are refused for every reason, and some are accepted" {
  outcomes = List.filled_by(200, seed => refusal(random_drawing(u64(seed), [
    :hidden_pins,
    :gates,
    :risky_gate,
  ])))
  expect outcomes.count(outcome => outcome is none) >= 40
  expect outcomes.any(outcome => outcome is some(:unknown_shared_pin(_, _)))
  expect outcomes.any(outcome => outcome is some(:scope_without_package(_, _)))
  expect outcomes.any(outcome => outcome is some(:global_gate_copied(_, _)))
  expect outcomes.any(outcome => outcome is some(:reference_reused(_, _)))
  expect outcomes.any(outcome => outcome is some(:unshared_pin(_, _, _, _)))
  expect outcomes.any(outcome => outcome is some(:different_values(_, _, _)))
  expect outcomes.any(outcome => outcome is some(:different_footprints(_, _, _)))
}
