# Notes

## Open questions about the spec
- **Should two taps get `joined_taps` if a third wire crosses just where they meet, with no dot?** If
  they're in one straight line, they're one wire that goes straight on, which joins nothing on a
  crossing. So the point gets `doubtful_crossing` alone, though their labels are connected.

## Rules that must always hold
1. Every pin is in exactly one connection group, or is listed as unconnected.
2. Pins that the drawing connects are in the same group, and no others are.
3. Crossing wires join only at a dot. Wires that may cross are never joined without my being told.
4. A local label never connects separate copies of a subsheet.
5. No two groups and no two parts get the same name, however much names are shortened.
6. No name changes and no wire dangles without my being told.
7. Listing a sheet's subsheets in another order never changes the name of a labeled group.
8. A tap that carries no member of its bus is reported, wherever on the wire its label sits.
9. A sheet never connects two members of one of its bundles without my being told.
10. A part's reference or a group's first label, if it fits, never names one of its kind that was
    drawn with another name or none.
11. A package is one part, and each of its pins is listed exactly once, however many gates show it.
12. A shared pin never joins two circuits without my being told.
13. No pin is listed as open on purpose unless a mark is on its tip.
14. A mark that misses, on a sheet that's used, is never dropped without my being told.
15. A marked pin is either listed as open on purpose, or reported as connected.
16. A cut or numbered name never takes the whole name that another part or labeled group could have
    had.

## Other rules
- The export and the list are JSON, in the shapes that README.md gives.
- A wire that ends on the middle of another needs no dot. Nor does a pin or a label on a wire.
- Four wire ends that form a cross are a crossing: with no dot, each line goes straight on, and the
  place is reported. Two wires that end on one point of a third, from its two sides, are one wire
  that bends as it crosses.
- Wires that both bend on one point are joined, with the warning `doubtful_junction`.
- A member is just its name, so `D[0..15]` and `D1[0..3]` share D10 to D13, with no warning.
- A local label doesn't join a global one of the same text on its sheet, which gets a warning.
- The layout tool takes names of up to 32 characters (an option changes that), from ASCII letters,
  digits and `_ + - .`, with no two that differ only in case.
- A drawing is refused if a sheet contains itself, a sheet or a symbol isn't defined, a subsheet's
  name has a slash, or a pin lands outside the range of coordinates. That includes unused sheets.
- A drawing is refused if bundles on one bus differ in width, or if two of them put the same member
  in different positions, as `D[0..7]` and `D[7..0]` would. That's between labels of one scope (a
  port counts as local) and between the pins of one subsheet.
- A drawing with several mistakes is refused for just one of them.
- A bundle's numbers run from 0 to 65535, with no leading zeros. A name with `..` after a `[` has to
  be a bundle. `D[3]` and `D[0:7]` are ordinary names.
- A board is refused if it would expand to more than 2^32 copies and connection points. Below that,
  memory is the only limit: a million parts take about 2 GB.
- A sheet's warnings are given once, however many copies it has. An unused sheet gets only the
  warning that it's unused.
- The `name` of a `joined_members` warning has each member that's there connected to another of its
  own bundle, each text once, in byte order, with ", " between them. A sheet's warnings of this kind
  are in byte order of `name`. Two connections with the same `name`, as on the pins of two
  subsheets, share one warning.
- A sheet's stray dots are ordered by x, then y. Wires that overlap or continue each other in a
  straight line are one wire, so a dot where they meet is stray.
- A label on a wire's end keeps it from dangling, but has no say in whether it ends on a bus. If it
  does, it's checked as a tap, a bus may stop there, and a crossing of buses with no dot is reported.
- A bundle's label or a subsheet's bundle pin belongs to the bus, so a wire that ends on the bus
  there is still a tap.
- A port on the top sheet is just a local label.
- Where two groups or two parts ask for one name in one round, the one that's listed earlier gets
  it. So with `--max-name 3`, the first copy of a repeated R10 is cut back to R10.
- A numbered name keeps its first character, so a short `--max-name` can run out of names, and the
  drawing is then refused. A limit of 6 allows about 11,000 unlabeled groups.
- Parts and pins are listed level by level, in the export's order. So another order can change a
  part's number, as in `R1_2`, and the name of an unlabeled group.
- A gate's key isn't a reference. It's never renamed, and no name is set aside for it.
- An empty `value` or `footprint` is one that's given, so it differs from another gate's.
- `shared` may repeat a number, and does nothing on a plain part.
- For `joined_by_pin`, the same pin on another gate isn't another pin. So a wire that only ties pin 8
  of U1A to pin 8 of U1B isn't a circuit, and gives no warning when U1C has pin 8 on VCC.
- A subsheet's pin with no port inside is neither a pin nor a label for `joined_by_pin`.
- Among a sheet's `local_and_global` warnings, those for a text that only hidden pins make global
  come last, in the order of those pins.
- A mark changes no connection and no other warning. So a dot or a label under one is still stray or
  loose, and a marked subsheet's pin with no port still gets `pin_without_port`.
- For `apart_from_global`, a connection through a shared pin counts, and neither label needs a pin.
- For `joined_taps`, every point of a bus counts, even its end or where buses cross with no dot. A bus
  that ends there still dangles. Labels of any scope count, but a subsheet's pin isn't a label, and a
  line with no length isn't a wire.
- Pin numbers, values and footprints are written as drawn. A part and a group may share a name.
- A refused drawing leaves the `--out` file alone, and `--out` can't be the drawing's own file, or
  one with the very same bytes, since the drawing may have been piped from it.
