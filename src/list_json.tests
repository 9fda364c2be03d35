import ./comparisons { Written }

// The proofs end at the Netlist, so this covers the rest of the way, with any text in its names.
test "the JSON reads back as the list that it was written from" (list: Netlist) {
  Netlist { parts, groups, unconnected, renamed, warnings } = list
  expect json.decode_strict<Written>(encode(list))
    == Written { parts, groups, unconnected, renamed, warnings }
}
