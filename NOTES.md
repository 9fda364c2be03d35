# Notes

## Open questions about the spec
- **What does the export look like, and what does the other tool read?** The spec names neither.
  Both are JSON here, in shapes that README.md gives.
- **Does a wire that ends on the middle of another need a dot?** Here it doesn't, since that isn't a
  crossing. Nor does a pin or a label that lies on a wire.
- **Are four wire ends that form a cross a crossing?** Here they are, as that's how they look. With
  no dot, each line goes straight on, and the place is reported.
- **Which names does the other tool accept?** Here: up to 32 characters (an option changes that),
  from ASCII letters, digits and `_ + - .`, with no two that differ only in case.

## Rules that must always hold
1. Every pin is in exactly one connection group, or is listed as unconnected.
2. Pins that the drawing connects are in the same group, and no others are.
3. Crossing wires join only at a dot.
4. A local label never connects separate copies of a subsheet.
5. No two groups and no two parts get the same name, however much names are shortened.
6. No name changes and no wire dangles without my being told.
