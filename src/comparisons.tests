// Compares what the program writes with the model. Each subject's tests do that on random drawings.

import json { Json }
import ./drawing { Drawing }
import ./entries
import ./findings { Problem, Warning }
import ./list_json
import ./model { Model }
import ./netlist { Netlist }

// What the layout tool would read back.
pub data Written is Json {
  parts: List<entries.Part>,
  groups: List<entries.Group>,
  unconnected: List<entries.UnconnectedPin>,
  renamed: List<entries.Rename>,
  warnings: List<Warning>,
}

pub type Length = Int where 4 <= it <= 16

pub fn Written.of(source: Drawing, max_length: Length) -> Written {
  list = Netlist.of(drawing.parse(json.encode(source)), max_length)
  json.decode_strict<Written>(list_json.encode(list))
}

pub fn Written.model_key(self, name: Str, pin: Str) -> Text {
  part = @parts.first_where(each => each.name == name) else panic("a pin's part is listed")
  "{part.path else "global"} {part.reference} {pin}"
}

pub fn expect_connections(written: Written, expected: Model) {
  grouped = written.groups.map(group => group.pins.map(pin => written.model_key(pin.part, pin.pin)))
  alone = written.unconnected.map(pin => written.model_key(pin.part, pin.pin))

  expect (grouped.flat_map(pins => pins) + alone).sorted() == expected.pins.sorted()
  for pins in grouped {
    expect pins.size >= 2 and pins.sorted() == expected.pins_connected_to(pins[0])
  }

  for pin in alone { expect expected.pins_connected_to(pin) == [pin] }

  for pins in grouped + [alone] { expect pins == expected.pins.filter(pin => pins.has(pin)) }
}

fn model_labels(labels: [entries.Label]) -> List<model.Label> {
  labels.map(label => ("{label.text}", label.path))
}

pub fn expect_labels(written: Written, expected: Model) {
  for pin in written.unconnected {
    expect model_labels(pin.labels) == expected.labels_on(written.model_key(pin.part, pin.pin))
  }

  for at, group in written.groups {
    (labels, pin) = (model_labels(group.labels), group.pins[0])
    expect labels == expected.labels_on(written.model_key(pin.part, pin.pin))
    if at > 0 and labels.first() is some(label) {
      expect model_labels(written.groups[at - 1].labels).first() is some(earlier)
        and model.precedes(earlier, label)
    }
  }
}

pub fn expect_as_modeled(source: Drawing) {
  (written, expected) = (Written.of(source, 16), Model.of(source))
  expect_connections(written, expected)
  expect_labels(written, expected)
  for pin in written.unconnected {
    is_marked = expected.marked_pins.has(written.model_key(pin.part, pin.pin))
    expect pin.no_connect == if is_marked { true } else { none }
  }

  expect written.warnings == model.warnings(source, 16)
}

pub fn refusal(source: Drawing) -> Problem? {
  _ = Written.of(source, 16) catch Problem(problem) { return problem }
  none
}

pub fn expect_refusal_as_modeled(source: Drawing) {
  reasons = model.problems(source)
  if refusal(source) is some(problem) { expect reasons.has(problem) } else { expect reasons == [] }
}
