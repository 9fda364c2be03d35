# Reviews

## 2027-01-08, of 9f2fea2
**No bug found.**

### What I tried
- 40,000 crowded random drawings, with reused subsheets, bundles, packages, hidden pins and marks.
  The 37,749 that were accepted agreed with a new model, written from README.md, on groups, labels,
  open pins, `dangling_wire` and `loose_no_connect`. The rest exited with 1, and none panicked.
- Odd exports: cut short, given twice, empty, the program's own list, a BOM, CR LF, bad UTF-8, control
  characters, repeated keys, fractions, and the limits of coordinates and of `--max-name`.
- Files: `--out` as a link, a pipe, a folder and the drawing itself, a write that fails halfway, full
  and closed streams, and pipes that stall for two minutes. No output was lost or left half written.
- Size: a million parts (4 s, 1.5 GB), 100,000 sheets, 30,000 levels, 20,000 copies on a 64-bit bus,
  and a 2.3 GB padded file. Only 100,000 long diagonal wires on one sheet were slow, at 12 s.

### For the owner to decide
Each of these does what README.md or NOTES.md says, but could hurt. The worst comes first. Each part
below has one pin, at the point given. I ran them all: each exits with 0, with no warning of it.

1. **A pin that's marked as open is connected in silence.** A wire runs from J1 at [0,0] to J2 at
   [20,0], over U1 at [10,0], which has a mark. All three are one group, and nothing in the list shows
   the mark. That's so too for a marked subsheet's pin that has a wire, and for a marked pin with a
   global label on a sheet that's used twice. The drawing contradicts itself here, so I'd warn. This
   is the open question in NOTES.md.
2. **A wrong tap is shorted to a good one that it meets on the bus.** The bus `D[0..7]` runs from
   [0,-10] to [0,10]. Wires from J1 at [-10,0] and J2 at [10,0] end on it at [0,0], labeled D0 and D8.
   J1 and J2 become the group D0. Slanted taps do the same. There's no `unknown_tap`, as ends that
   meet aren't taps, and no `joined_members`, as D8 isn't a member. A reader of rule 8 would expect one.
3. **Members of a bundle are shorted by way of another sheet.** The top sheet's bus `D[0..1]` goes to
   a subsheet's pin `D[0..1]`, and inside, one wire joins the ports D0 and D1. The top sheet's D0 and
   D1 become one group. Only that group's `labels` show it.
4. **A package can lose pins, or come out as two parts.** If only U1A is drawn, the other gates' pins
   are nowhere in the list, even if they're its power pins. If U1A is `global`, and U1B on the subsheet
   /a has no `scope`, the list has both U1 and U1_a. The only sign is a rename, like any repeated part's.
5. **A shortened name can be another group's second label.** With `--max-name 5`, SENSE_HI becomes
   SENSE, while the group that's labeled both ADC and SENSE is named ADC. The rename is reported.
6. **`--out` replaces a drawing that's piped through a filter.** After
   `sed s/10k/22k/ d.json | flatnet - --out d.json`, the drawing is gone, as its bytes differed.

`D[0..15]` and `D1[0..3]` on one sheet get no warning either, which the owner has already settled.
