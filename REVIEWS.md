# Reviews

## 2027-01-08, of 9f2fea2
**No bug found.**

### What I tried
- 40,000 crowded random drawings, with reused subsheets, bundles, packages, hidden pins and marks.
  The 37,749 that were accepted agreed with a new model, written from README.md, on groups, labels,
  open pins, `dangling_wire` and `loose_no_connect`. The rest exited with 1, and none panicked.
- Odd exports: cut short, given twice, empty, the program's own list, a BOM, CR LF, bad UTF-8, control
  characters, repeated keys, fractions, and the limits of coordinates and of `--max-name`.
- Files: `--out` as a link, a pipe, a folder and the drawing itself, a write that fails halfway, full
  and closed streams, and pipes that stall for two minutes. No output was lost or left half written.
- Size: a million parts (4 s, 1.5 GB), 100,000 sheets, 30,000 levels, 20,000 copies on a 64-bit bus,
  and a 2.3 GB padded file. Only 100,000 long diagonal wires on one sheet were slow, at 12 s.

### For the owner to decide
Each of these does what README.md or NOTES.md says, but could hurt. The worst comes first. Each part
below has one pin, at the point given. I ran them all: each exits with 0, with no warning of it.

1. **A pin that's marked as open is connected in silence.** A wire runs from J1 at [0,0] to J2 at
   [20,0], over U1 at [10,0], which has a mark. All three are one group, and nothing in the list shows
   the mark. That's so too for a marked subsheet's pin that has a wire, and for a marked pin with a
   global label on a sheet that's used twice. The drawing contradicts itself here, so I'd warn. This
   is the open question in NOTES.md.
2. **A wrong tap is shorted to a good one that it meets on the bus.** The bus `D[0..7]` runs from
   [0,-10] to [0,10]. Wires from J1 at [-10,0] and J2 at [10,0] end on it at [0,0], labeled D0 and D8.
   J1 and J2 become the group D0. Slanted taps do the same. There's no `unknown_tap`, as ends that
   meet aren't taps, and no `joined_members`, as D8 isn't a member. A reader of rule 8 would expect one.
3. **Members of a bundle are shorted by way of another sheet.** The top sheet's bus `D[0..1]` goes to
   a subsheet's pin `D[0..1]`, and inside, one wire joins the ports D0 and D1. The top sheet's D0 and
   D1 become one group. Only that group's `labels` show it.
4. **A package can lose pins, or come out as two parts.** If only U1A is drawn, the other gates' pins
   are nowhere in the list, even if they're its power pins. If U1A is `global`, and U1B on the subsheet
   /a has no `scope`, the list has both U1 and U1_a. The only sign is a rename, like any repeated part's.
5. **A shortened name can be another group's second label.** With `--max-name 5`, SENSE_HI becomes
   SENSE, while the group that's labeled both ADC and SENSE is named ADC. The rename is reported.
6. **`--out` replaces a drawing that's piped through a filter.** After
   `sed s/10k/22k/ d.json | flatnet - --out d.json`, the drawing is gone, as its bytes differed.

`D[0..15]` and `D1[0..3]` on one sheet get no warning either, which the owner has already settled.

## 2027-01-08, second review, of 2784862
**No bug found.** I looked where the first review didn't: at names, the other warnings, the order of
entries, and runs that are disturbed.

### What I tried
- 30,000 random drawings with competing and non-ASCII names, and `--max-name` from 3 to 32, against a
  new model of the whole list: names, renames, all 16 kinds of warning, and the order of everything.
  It agreed on the 24,553 lists, and on which 5,447 drawings to refuse. Standard error lost no line.
- 8,311 more accepted drawings, each changed in three ways: skewed and stretched to coordinates of
  about a billion with every line and label given twice, with its parts and subsheets shuffled, and
  nested in another sheet. No connection changed. The first two renamed no labeled group.
- Near misses of the format: polylines, nulls, escaped repeats of a key, UTF-16, and texts that look
  like bundles. Each was refused or read as README.md says. The 30 given cases pass too.
- Four runs writing one `--out` at once, 120 runs sent SIGINT, SIGTERM or SIGKILL, a drawing replaced
  while it's read, and odd file names. No list was torn, and no temporary file was left.
- 22 awkward shapes of board, such as 100,000 names that shorten alike, 100,000 copies chained by
  their ports, and a million warnings. Each took under 1 s, except 100,000 slanted wires at 7 s.

### For the owner to decide
These are besides the six above. Each does what README.md or NOTES.md says, but could hurt. The worst
comes first. I ran them all: each exits with 0, with no warning of it.

1. **A numbered name can pass for another channel's.** Twelve copies, /ch_1 to /ch_12, each have R10
   and a group labeled OUT. With `--max-name 8`, channel 10's group is named OUT_ch_2, and channel 2's
   is OUT_ch_5, while its part is R10_ch_2. Eight of the twelve groups get another channel's name.
   Parts do too, if the export lists ch_1, ch_10, ch_2. It happens at the default limit with IN in
   /audio_input_preamplifier_ch_10. The groups are right and the renames are reported, but in the
   layout I'd take OUT_ch_2 for channel 2. Rule 10 protects only drawn names. I'd let a name with its
   path that fits whole go ahead of those that are cut or numbered.
2. **Chips can be left without power.** The top sheet has J1 and C1 on a label VCC with no `scope`. On
   a subsheet, U1 and U2 have a hidden pin on VCC. The group VCC has just the two chips, and the supply
   is VCC_2. `local_and_global` looks at one sheet at a time, so the only sign is that rename. Without
   C1 there's no rename either, and J1 is listed as unconnected.
3. **A wire that's drawn through a part shorts it.** R1 has tips at [-10,0] and [10,0], and one wire
   runs from J1 at [-20,0] to J2 at [20,0], as when a resistor is dropped on a wire that isn't cut.
   All four pins are one group. No dot is needed, though both tips are in the middle of the wire.
4. **Open pins that are stacked or hidden get connected.** Two pins of U1 with one tip and a mark on
   it become the group N_U1_1, and aren't counted as open. That's the open question in NOTES.md, but
   with no wire drawn. And `"hidden": {"3": "NC"}` joins pin 3 of every such part in a group NC. The
   export has no way to say that a hidden pin is open.
5. **A bundle is reversed by its subsheet's pin.** The bus `D[0..1]` goes to a subsheet's pin
   `D[1..0]`, whose port inside is `D[0..1]`. The top sheet's D0 is joined to D1 inside. That may be
   meant, but the same two texts as labels on one bus are refused. Only the groups' `labels` show it.

Harmless: an `--out` that's a link to itself exits with 2, where other paths that can't be written
give 3.
