# flatnet

flatnet helps you move a circuit board into another layout tool. It reads a drawing of several
sheets, and works out from the wires and labels which pins are connected. Then it writes one flat list
of parts and groups of connected pins, with names that the layout tool accepts. It also tells you
which names had to change, and what looks like a mistake in the drawing.

## An example
This drawing is [examples/two_loads.json](examples/two_loads.json). Its top sheet uses the sheet
`load` twice, and a wire joins the two copies. Each copy has a resistor, with one pin on the port IN
and the other on a wire that leads nowhere.

```json
{
  "top": "main",
  "symbols": {"R": {"pins": {"1": [-10, 0], "2": [10, 0]}}},
  "sheets": {
    "main": {
      "wires": [[[0, 0], [50, 0]]],
      "subsheets": {
        "left": {"sheet": "load", "pins": {"IN": [0, 0]}},
        "right": {"sheet": "load", "pins": {"IN": [50, 0]}}
      }
    },
    "load": {
      "parts": {"R1": {"symbol": "R", "at": [0, 0]}},
      "labels": [{"text": "IN", "at": [-10, 0], "scope": "port"}],
      "wires": [[[10, 0], [20, 0]]]
    }
  }
}
```

Build the program, and run it on the drawing:

```sh
stet build
tmp/main examples/two_loads.json
```

It prints the list. Each copy's resistor has its own name, and their first pins are one group.

```json
{
  "parts": [
    {"name":"R1_left","path":"/left","reference":"R1","symbol":"R"},
    {"name":"R1_right","path":"/right","reference":"R1","symbol":"R"}
  ],
  "groups": [
    {"name":"IN","labels":[{"text":"IN","path":"/left"},{"text":"IN","path":"/right"}],"pins":[{"part":"R1_left","pin":"1"},{"part":"R1_right","pin":"1"}]}
  ],
  "unconnected": [
    {"part":"R1_left","pin":"2","labels":[]},
    {"part":"R1_right","pin":"2","labels":[]}
  ],
  "renamed": [
    {"kind":"part","path":"/left","from":"R1","to":"R1_left"},
    {"kind":"part","path":"/right","from":"R1","to":"R1_right"}
  ],
  "warnings": [
    {"kind":"dangling_wire","sheet":"load","at":[20,0]}
  ]
}
```

On standard error, it tells you what to check:

```text
warning: sheet load at [20, 0]: a wire's end touches nothing
renamed part R1 in /left to R1_left
renamed part R1 in /right to R1_right
2 parts, 1 group, 2 unconnected pins
```

[examples/stereo.json](examples/stereo.json) is a larger drawing that uses most of the format, and
[examples/stereo.list.json](examples/stereo.list.json) is its list.

## Running it
```sh
tmp/main examples/stereo.json --max-name 8 --out tmp/list.json
```

Name the drawing's file, or give `-` to read standard input.
- `--max-name` is the longest name that the layout tool accepts, 32 by default.
- `--out` saves the list to a file, in place of printing it.
- `--quiet` keeps the warnings and changed names off standard error. They're still in the list.

It exits with 0 if it wrote the list, even with warnings. It exits with 1 if it refused the drawing, 2
for a wrong command line or a file that it can't read, and 3 if it couldn't write.

A refused drawing leaves the `--out` file alone. `--out` can't be the drawing's own file, or one with
the very same bytes, since the drawing may have been piped from it. But `--out` can replace a drawing
that's piped through a filter which changes it.

## What's proved, and what's only tested
Each proof holds for every drawing that's accepted. None shows that a drawing is accepted, or that the
program finishes. They're about the list before it's written as JSON.

**It isn't proved from end to end that the groups match your drawing.** The main rules for what
connects are each proved, but some of the work between them is only tested. The largest gaps are where
a pin's tip lands, and how a sheet's wires and labels add up to its connections. So below, "connected"
means that the program found a connection, and a pin's "tip" is where the program put it.

### Parts and pins
- There's one copy of the top sheet and one for each subsheet of each copy, each with its own path.
  Each plain part of each copy is listed, with its path and what was drawn.
- A package, such as a chip that's drawn as several gates, is one part at its first gate's place. It
  has its own gates, in order, and no others, and the value and the footprint that any of them gives.
  It has a path unless it's global.
- Every pin of every part, hidden or not, is listed exactly once, in a group or as unconnected,
  however many gates show it. No other pin is listed.
- Connected pins are in one group, with no others. An unconnected pin is connected to no other pin.
- An unconnected pin is listed as open on purpose if a no-connect mark is on its tip, on any of its
  gates, and never otherwise.

### What connects
- Mirroring, rotating and moving a part never puts two separate pins of its symbol on one spot. That
  they land in the right place is only tested.
- Lines that overlap or continue each other become one, with nothing lost and no gap bridged. A line
  is joined to every end, dot, pin and label on it, except where another crosses it with no dot, and to
  nothing else. So two circuits that are drawn straight through a crossing with no dot are never
  shorted there. It's only tested that this rule is applied to all of a sheet's lines and points, and
  that its answer is used correctly.
- A bundle such as `D[0..7]` expands to its members, in order, and no others. Reading its text is only
  tested.
- A name is a port only if a port label on its sheet has it, and global only if a global label or a
  hidden pin there has it. It's only tested that each label, bundle member and hidden pin connects to
  what it should, and that equal names on a sheet are joined.
- Copies are joined by global labels of one text, and by a port and its subsheet's pin. A pin that
  several gates show connects all that it's connected to on any of them, and nothing else. Nothing else
  joins copies, so a local label alone never connects a pin to another copy.
- If all of a drawing's labels and gates are local, and no part has a hidden pin, then no group has
  parts of two copies.

### Names
- Shortening never merges two groups: their names all differ, even ignoring case, fit the length and
  use only the allowed characters. So do the parts' names.
- If a listed part's reference fits, no part that was drawn with another is renamed to it, even
  ignoring case. The same goes for a group's first label, but not for its other labels.
- Every part whose name isn't its reference is listed as renamed, and so is every labeled group whose
  name isn't its first label.
- A part or a group that asks for its drawn name gets it, if it fits and no earlier one asked for it,
  ignoring case. A name that's repeated on subsheets asks for its path too, so it may not be kept.
- A part or a labeled group gets its whole name, such as `R1_left`, if that fits, unless it's a drawn
  name or an earlier one has it as its own whole name. So a cut or numbered name never takes a whole
  name that another could have had.

It's only tested which name each asks for, which of its characters are replaced, and what it gets
otherwise. So is the rule that reordering subsheets renames no labeled group.

### Warnings
- No warning is listed twice.
- Every marked pin that isn't listed as open has a `connected_no_connect` warning that names it.
- On a sheet that's used, each mark that misses has a `loose_no_connect` warning with its sheet and
  its point.
- A pin that gates share never joins two circuits without a `joined_by_pin` warning that names it. A
  circuit is a connection that has a label or two different pins, with each gate taken as a separate
  part. Finding the labels on a connection is only tested.
- If a sheet that's used connects two members of a bundle that's drawn on it, the list has at least one
  `joined_members` warning. It's only tested that each such connection has its own warning, and which
  members it lists.

The other warnings are only tested, including the one for two wires that both bend on a crossing, which
are joined. It's also only tested that no warning is given without cause.

### The rest is only tested
That covers reading and writing JSON, the `labels` lists, and the order of warnings and other entries.
It covers which drawings are refused, such as one with a pin that's on two gates and isn't shared on
both. It also covers the command's messages, files and exit codes, and that marks change nothing else
in the list.

The tests are in src/, filed by subject, and cases/ has drawings with the exact lists that they must
give. The tests also compare the written JSON with a slow, independent model, on crowded random
drawings that have bundles of one to four members, hidden pins, packages and marks. That covers the
connections, the labels, the open pins, the names where they compete, and every kind of warning in its
order. With mistakes added, it covers each reason to refuse a drawing that was read, except its size
and a lack of names, which have examples. The built program is run on boards of 100,000 parts, gates,
marks or channels, and with `--out` leading to the drawing in many ways.

A few things are checked as the program runs: the indexes and arithmetic that aren't proved safe, and
that a board which wasn't refused as too large really has at most 2^32 connection points. If one of
those checks failed, the program would stop with 101.

## Reference
[NOTES.md](NOTES.md) has the finer rules, and more of the reasons for which a drawing is refused.

### The drawing
A drawing is a JSON object. An unknown field or a repeated key is refused. A point is `[x, y]`, in
whole numbers of any unit that fit in 32 bits, with y growing upward.

| Field | Holds |
|-|-|
| `top` | The name of the top sheet. For several side by side, make them subsheets of an empty one. |
| `symbols` | By name, `{"pins": {"1": [-10, 0]}}`: each pin's tip, from the symbol's origin. Optionally `shared` and `hidden`, as below. |
| `sheets` | By name, objects with any of the fields below. |

| A sheet's field | Holds |
|-|-|
| `parts` | By reference, `{"symbol": "R", "at": [0, 0]}`, and optionally `value`, `footprint`, `mirror` (true flips left and right) and `rotation` (0, 90, 180 or 270, counterclockwise, after mirroring). A gate also has `package` and optionally `scope`, as below. |
| `wires`, `buses` | Straight lines at any angle, each as its two ends: `[[0, 0], [20, 0]]`. |
| `junctions` | The points that have a dot. |
| `no_connects` | The points that have a mark, for a pin that's left open on purpose. A point given twice is one mark. |
| `labels` | `{"text": "CLK", "at": [5, 0]}`, and optionally `scope`: `local` (the default), `port` or `global`. Export a power symbol as a global label. |
| `subsheets` | By name, `{"sheet": "amp", "pins": {"IN": [40, 10]}}`, with points on this sheet. |

### What's connected
- **Geometry.** Wires, pins and labels that touch are connected, so a corner or a T needs no dot.
  But wires that cross join only at a dot, even if one bends there. Without a dot, a wire that goes
  straight on joins nothing on the crossing, and whatever ends there is joined only to what else
  ends there. Buses follow the same rules, apart from wires.
- **Labels.** A local label connects to others of its text in the same copy of the sheet. A port is
  a local label that also connects to the subsheet's pin of that name, on the sheet above. A global
  label connects to the global labels of its text everywhere, but not to a local one, even on its own
  sheet. Case matters.
- **Bundles.** A label or a subsheet's pin such as `D[0..7]` or `D[7..0]` goes on a bus, and stands
  for the names D0 to D7 in its scope. Bundles on one bus are joined position by position, in the
  order written. To tap a bus, label a wire with a member's name, in the same scope. The label
  can sit anywhere on the wire, even where it meets the bus. A member is just its name, so
  `D[0..15]` and `D1[0..3]` in one scope share D10 to D13, with no warning. A subsheet's pin can
  reverse a bundle, with no warning, as the pin `D[1..0]` does to the port `D[0..1]`.
- **Hidden pins.** A symbol's `hidden`, such as `{"14": "VCC"}`, gives pins that have no tip. For
  connections, names and warnings, each is on a global label of that text on its part's sheet.
  They're listed after the symbol's other pins. A symbol is refused, even if it's unused, if a hidden
  number is in `pins` too, or if the text isn't an ordinary name, as with a bundle. A hidden pin
  can't be left open, so hidden pins on `NC` are all connected.

### Packages
A part with a `package`, such as `"U1"`, is a gate of that package, and its key, such as U1A, names
only the gate. Nothing is guessed from a key. Gates whose `scope` is `local`, the default, are one
part with those of the same `package` in the same copy of their sheet. `global` ones are one part
across all sheets. Case matters.

A symbol's `shared`, such as `["4", "8"]`, lists those of its pins that other gates may show too. A
hidden pin counts as shared. A number on several gates of a package is one pin, which is listed at
its first place, and connects whatever is connected to it on any of them. `joined_globals` follows
shared pins, but a sheet's own warnings don't.

A package has one entry in `parts`, at its first gate's place, and is named as any part is. Its
`reference` is its `package`. In place of `symbol` it has `gates`, each with its `name` (the key),
`path` and `symbol`. It has the value and the footprint that any of its gates gives. A global package
has no `path`, there or in `renamed`, and so gets none in its name.

There are three limits. A gate that isn't drawn has no pins listed. Copies of one sheet can't share a
package. A package that's global on one sheet and local on another is two parts.

A part with `scope` but no `package` is refused anywhere in the drawing, and so is a `shared` number
that isn't in its symbol's `pins`. On the sheets that are used, so are:
- a number that's on two gates of a package, and isn't shared on both
- gates of a package that give different values, or different footprints
- a global gate on a sheet that has more than one copy
- one reference that a sheet gives to two of a plain part, a local package and a global package.

### Pins left open on purpose
A pin is marked, in every copy of its sheet, if one of the sheet's `no_connects` is exactly on its
tip. A pin that several gates show is marked if it's marked on any of them. A hidden pin has no tip
to mark. A subsheet's pin may have a mark, which marks nothing inside.

A marked pin's entry in `unconnected` has `"no_connect":true`, and the last line on standard error
counts those, as in `4 unconnected pins (2 on purpose)`. A mark never changes a connection, or quiets
a warning such as `dangling_wire`. So a marked pin that's connected to another pin stays in its group,
isn't listed as open, and gets `connected_no_connect`.

### The list
| Section | Has an entry for |
|-|-|
| `parts` | Each plain part of each copy, and each package: its new `name`, the copy's `path`, and what was drawn. |
| `groups` | Each set of two or more connected `pins`, with its `name` and all its `labels`. A global label has no `path`. |
| `unconnected` | Each pin that reaches no other pin, with any `labels` on it, and `no_connect` if it's marked. |
| `renamed` | Each part or labeled group whose name isn't the drawn one. |
| `warnings` | Each warning of the kinds below, with its `sheet`, its point `at` and its `name` where it has them. Warnings that are equal in every field are given once, at the first one's place. |

Labels have one order, wherever they're drawn: global labels first, and the rest by their number of
steps from the top sheet, fewest first; then by text, and then by path, both in byte order. Every
`labels` list is in that order. Labeled groups are listed in the order of their first labels, with
the unlabeled ones after them.

### How names are chosen
A group is named after its first label, or else its first pin, as in `N_R1_2`. A name that's wanted
more than once gets its path, so R1 in /left becomes `R1_left`. Characters other than ASCII letters,
digits and `_ + - .` become `_`. That gives its whole name. Names are then chosen in three rounds,
each in the list's order, so the earlier of two that ask for one name gets it. A name that's taken is
taken in upper and lower case.
1. Drawn names have first pick. A listed part's reference that fits counts as taken for every part
   that wasn't drawn with it, even if those that were all get their paths. So does a group's first
   label, among groups.
2. Each remaining part or labeled group gets its whole name, if that's short enough and isn't taken.
3. The rest choose, with all unlabeled groups. A long name is cut, and if that name is taken, it gets
   a number, as in `SENS_2`.

That number is only a count, and may still look like a channel's. A short `--max-name` may run out of
names, which refuses the drawing.

### Kinds of warning
Each sheet's own warnings come first. The sheets go in the export's order, and each one's warnings in
the order of this table.

| Warning | Means |
|-|-|
| `unused_sheet` | Nothing uses the sheet, so it was left out. |
| `dangling_wire`, `dangling_bus` | A line's end touches nothing. |
| `doubtful_crossing` | Something ends or bends on a crossing that has no dot. |
| `doubtful_junction` | Lines lead four or more ways from a point with no dot, and were joined. They may be two that cross, and both bend there. |
| `empty_line` | A line with no length was left out. |
| `stray_dot` | A dot joins nothing. At its point, no two wires and no two buses meet or cross at an angle, there's no pin, subsheet's pin or label, and no wire ends on a bus. So a dot where one wire only crosses one bus is stray. |
| `unknown_tap` | A wire ends on a bus, but carries none of its members, by any of its labels. An end that meets a pin, a subsheet's pin or another wire isn't a tap. |
| `loose_label` | A label is on no wire or pin, or a bundle's label is on no bus or bundle's pin. |
| `local_and_global` | A sheet has a local and a global label of one text, and doesn't join them. |
| `joined_members` | A sheet connects members of one bundle that's drawn on it, as a label or a subsheet's pin. That may be a short, or bits tied on purpose. Each such connection has a warning, whose `name` lists those members. Only the sheet's own wires, buses and labels count, so members that meet by way of another sheet aren't reported. |
| `pin_without_port`, `port_without_pin` | A subsheet's pins and the ports inside it don't match. Both kinds go together, subsheet by subsheet. |
| `loose_no_connect` | A mark is on no part's pin and no subsheet's pin, ordinary or bundle. These go by x, then y. |

The rest follow, in the order of the next table. `joined_globals` warnings go by their first labels.
The five kinds after it are given even for deliberate wiring, and within a kind they go by `sheet`,
then `name`, both in byte order, then by x and y.

| Warning | Means |
|-|-|
| `joined_globals` | Different global labels are connected, which may be a short. |
| `joined_by_pin` | With each gate taken as a separate part, a pin of a package is in two or more separate connections that each have another pin or a label. The same pin on another gate isn't another pin. Its `name` is the part's name in the list, a slash and the pin's number. |
| `connected_no_connect` | A marked pin is in a group, so one copy may get this and another not. It has only a `name`: the part's name in the list, a slash and the pin's number. A mark on a subsheet's pin isn't checked. |
| `apart_from_global` | A local label or a port has a text that's global on another used sheet, and in at least one copy the board doesn't connect the two. Hidden pins and bundles' members count as labels. It has the local label's `sheet`, and the text as `name`. If that sheet has the text as a global too, only `local_and_global` applies. |
| `shorted_part` | The symbol of a plain part or a gate has exactly two `pins`, with different tips, and both are in one group, however they're connected. Hidden pins don't count, and other symbols aren't checked. It has only a `name`, the part's name in the list, so a package gets one at most. |
| `joined_taps` | At a point of a bus, a wire ends as it's drawn, and wires joined there lead two or more ways. The ordinary labels on those wires, or on wires that geometry joins to them, have two or more different texts. So a tap with no label that meets another isn't reported. Two taps in one straight line, which a third wire crosses with no dot just where they meet, get `doubtful_crossing` and no `joined_taps`. |
