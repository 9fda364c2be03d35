// Reads the names of numbered bundles, such as D[0..7].

import ./names { Name }

pub data MalformedBundle {}

pub data Bundle { prefix: Name, first: u16, last: u16 }

// Returns none for an ordinary name. One with ".." after a bracket is meant as a bundle, so if it
// isn't one, that's a failure: as an ordinary name it would quietly connect nothing.
pub fn parse(text: Str) -> Bundle? {
  (before, some(rest)) = text.cut('[') else return none
  (first, some(tail)) = rest.cut_text("..") else return none
  last = tail.strip_suffix("]") else fail MalformedBundle {}
  if before.is_empty() { fail MalformedBundle {} }

  Bundle { prefix: before, first: member_number(first), last: member_number(last) }
}

// A malformed bundle isn't an ordinary name either.
pub fn is_ordinary(text: Str) -> Bool {
  bundle = parse(text) catch _ { return false }
  bundle is none
}

// Leading zeros are refused, as they leave it open whether D[00..15] has D0 or D00.
fn member_number(digits: Str) -> u16 {
  number = digits.parse_digits(10) else fail MalformedBundle {}
  if "{number}" != digits { fail MalformedBundle {} }

  u16.of(number) else fail MalformedBundle {}
}

pub spec fn Bundle.has_member(self, name: Text) -> Bool {
  any number in Int(min(@first, @last))..=Int(max(@first, @last)) {
    name.bytes == @prefix.bytes + signed_decimal(number)
  }
}

// The members' names, in the order that's written.
pub fn Bundle.members(self) -> List<Name> {
  claim result.size == max(@first, @last) - min(@first, @last) + 1
  claim every position, name in result {
    number = if @first <= @last { @first + position } else { @first - position }
    name.bytes == @prefix.bytes + signed_decimal(number) and @has_member(name)
  }

  claim every name: Text {
    if @has_member(name) { result.has(name) }
  }

  step = if @first <= @last { 1 } else { -1 }
  width = (Int(@last) - @first).abs() + 1
  listed: List<Name> = List.filled_by(width, position => "{@prefix}{@first + step * position}")
  prove every number in Int(min(@first, @last))..=Int(max(@first, @last)) {
    listed[(number - @first).abs()].bytes == @prefix.bytes + signed_decimal(number)
  }

  listed
}
