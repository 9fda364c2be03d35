# Notes

## Open questions about the spec
There are none.

## Rules that must always hold
1. Every pin is listed exactly once, in a group or as unconnected. A package is one part, however
   many gates show it or its pins.
2. Pins that the drawing connects are in the same group, and no others are. So crossing wires join
   only at a dot, and a local label never connects separate copies of a subsheet.
3. None of these happens without a report:
   - Wires that may cross are joined.
   - A sheet connects two members of one of its bundles.
   - A shared pin joins two circuits.
   - A wire dangles.
   - A tap carries no member of its bus, wherever on the wire its label sits.
   - A mark misses, on a sheet that's used.
   - A name changes.
4. A marked pin is either listed as open on purpose, or reported as connected. No other pin is listed
   as open on purpose.
5. No two groups and no two parts get the same name, however much names are shortened.
6. No part or group takes a name that belongs to another of its kind. A reference or a first label
   that fits never names one that was drawn with another name or none, and a cut or numbered name
   never takes the whole name that another part or labeled group could have had.
7. Listing a sheet's subsheets in another order never changes the name of a labeled group.

## Other rules
These are the ones that neither SPEC.md nor README.md gives.

### Lines and labels
- Wires that overlap or continue each other in a straight line are one wire, so a dot where they meet
  is stray. Four wire ends that form a cross are a crossing: with no dot, each line goes straight on,
  and the place is reported.
- Two wires that end on one point of a third, from its two sides, are one wire that bends as it
  crosses.
- A label on a wire's end keeps it from dangling, but no label or subsheet's bundle pin has a say in
  whether it ends on a bus. If it does, it's checked as a tap, a bus may stop there, and a crossing
  of buses with no dot is reported.
- A port on the top sheet is just a local label.
- A bundle's numbers run from 0 to 65535, with no leading zeros. A name with `..` after a `[` has to
  be a bundle. `D[3]` and `D[0:7]` are ordinary names.

### Packages
- A gate's key isn't a reference. It's never renamed, and no name is set aside for it.
- An empty `value` or `footprint` is one that's given, so it differs from another gate's.
- `shared` may repeat a number, and does nothing on a plain part.

### The list
- Parts and pins are listed level by level, in the export's order. So another order can change a
  part's number, as in `R1_2`, and the name of an unlabeled group.
- Pin numbers, values and footprints are written as drawn. A part and a group may share a name.
- A numbered name keeps its first character, so `--max-name 6` allows about 11,000 unlabeled groups.

### Warnings
- A sheet's warnings are given once, however many copies it has. An unused sheet gets only the
  warning that it's unused.
- A sheet's warnings of one kind go by x, then y, with the wires' ahead of the buses'. But
  `joined_members` goes by `name`, in byte order, and empty lines, labels, and subsheets' pins and
  ports go as they're drawn. Among the `local_and_global` warnings, those for a text that only hidden
  pins make global come last, in the order of those pins.
- The `name` of a `joined_members` warning has each member that's there connected to another of its
  own bundle, each text once, in byte order, with ", " between them. Two connections with the same
  `name`, as on the pins of two subsheets, share one warning.
- For `joined_by_pin`, a subsheet's pin with no port inside is neither a pin nor a label.
- For `apart_from_global`, a connection through a shared pin counts, and neither label needs a pin.
- For `joined_taps`, every point of a bus counts, even its end or where buses cross with no dot. A bus
  that ends there still dangles. Labels of any scope count, but a subsheet's pin isn't a label, and a
  line with no length isn't a wire.

### Refusals
- A drawing is refused if a sheet contains itself, a sheet or a symbol isn't defined, a subsheet's
  name has a slash, or a pin lands outside the range of coordinates. That includes unused sheets.
- A drawing is refused if bundles on one bus differ in width, or if two of them put the same member
  in different positions, as `D[0..7]` and `D[7..0]` would. That's between labels of one scope (a
  port counts as local) and between the pins of one subsheet.
- A board is refused if it would expand to more than 2^32 copies and connection points. Below that,
  memory is the only limit: a million parts take about 2 GB.
- A drawing with several mistakes is refused for just one of them.
