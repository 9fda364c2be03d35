// A lemma for the claim of `place_pins`.

part of circuit

proof fn one_more_part(
  before: [(Size, Text)],
  after: [(Size, Text)],
  parts: [drawing.Part],
  symbols: Map<Name, Symbol>,
) {
  require drawing.hide_no_drawn_pin(symbols)
  require parts.size > 0, drawing.are_the_pins(before, parts[..parts.size - 1], symbols)

  spec numbers = drawing.pin_numbers(symbols, parts[parts.size - 1].symbol)

  require after.size == before.size + numbers.size, after[..before.size] == before
  require every i, number in numbers {
    after[before.size + i].0 == parts.size - 1 and after[before.size + i].1 == number
  }

  claim drawing.are_the_pins(after, parts, symbols)
}
