#!/usr/bin/env python3
"""Runs the built program on boards far larger than real ones, and checks what it writes."""
import json
import os
import subprocess
import time


def convert(title, sheets, *options, symbols={"R": {"pins": {"1": [-1, 0], "2": [1, 0]}}}):
    drawing = json.dumps({"top": "main", "symbols": symbols, "sheets": sheets}).encode()
    start = time.monotonic()
    command = [os.environ["PROGRAM"], "-", "--quiet", *options]
    output = subprocess.run(command, input=drawing, stdout=subprocess.PIPE, check=True).stdout
    print(f"{title} took {time.monotonic() - start:.1f} s")
    return json.loads(output)


def chain(count):
    """A row of resistors, each wired to the next."""
    return {
        "parts": {f"R{n}": {"symbol": "R", "at": [4 * n, 0]} for n in range(count)},
        "wires": [[[4 * n + 1, 0], [4 * n + 3, 0]] for n in range(count - 1)],
    }


def counts(result):
    return [len(result[section]) for section in ["parts", "groups", "unconnected", "warnings"]]


result = convert("100,000 parts on one sheet", {"main": chain(100_000)})
assert counts(result) == [100_000, 99_999, 2, 0], counts(result)

# Every label shortens to the same stem, and so does every repeated part.
channel = chain(101)
channel["labels"] = [{"text": f"A_LONG_LOCAL_NAME_{n}", "at": [4 * n + 1, 0]} for n in range(100)]
main = {"subsheets": {f"channel{n}": {"sheet": "channel"} for n in range(1000)}}
result = convert("1,000 copies of a sheet", {"main": main, "channel": channel}, "--max-name", "8")
assert counts(result) == [101_000, 100_000, 2000, 0], counts(result)
for section in ["parts", "groups"]:
    names = {entry["name"].lower() for entry in result[section]}
    assert len(names) == len(result[section]) and max(map(len, names)) <= 8

sheets = {f"s{n}": {**chain(2), "subsheets": {"a": {"sheet": f"s{n + 1}"}}} for n in range(2000)}
sheets.update({"main": {"subsheets": {"a": {"sheet": "s0"}}}, "s2000": {}})
result = convert("2,000 levels of subsheets", sheets)
assert counts(result) == [4000, 2000, 4000, 0], counts(result)

lines = range(1, 20_001)
grid = [[[0, n], [20_001, n]] for n in lines] + [[[n, 0], [n, 20_001]] for n in lines]
result = convert("400 million crossings", {"main": {"wires": grid}})
assert counts(result) == [0, 0, 0, 80_000], counts(result)

# Every other dot just misses the grid.
dots = [[n, n] if n % 2 else [-n, n] for n in lines]
result = convert("20,000 dots", {"main": {"wires": grid, "junctions": dots}})
stray = [each["at"] for each in result["warnings"] if each["kind"] == "stray_dot"]
assert stray == sorted(dot for dot in dots if dot[0] < 0), counts(result)

# Each tap is labeled at both ends, and two in ten name no member. The bus stops at the last.
taps = range(1, 100_001)
main = {
    "buses": [[[0, 0], [100_000, 0]]],
    "wires": [[[n, 0], [n, 3]] for n in taps],
    "labels": [{"text": "D[0..7]", "at": [0, 0]}]
    + [{"text": f"D{n % 10}", "at": [n, y]} for n in taps for y in [0, 3]],
}
result = convert("100,000 labeled taps", {"main": main})
wrong = [{"kind": "unknown_tap", "sheet": "main", "at": [n, 0]} for n in taps if n % 10 >= 8]
assert result["warnings"] == wrong, counts(result)

# The widest bundles, paired in both orders, so that each member meets its opposite.
ends = [("D[0..65535]", 0), ("E[0..65535]", 0), ("D[0..65535]", 1), ("E[65535..0]", 1)]
main = {
    "buses": [[[0, y], [1, y]] for y in [0, 1]],
    "labels": [{"text": text, "at": [n % 2, y]} for n, (text, y) in enumerate(ends)],
}
result = convert("32,768 shorts in a bundle", {"main": main})
shorts = [sorted(f"{name}{m}" for name in "DE" for m in [n, 65535 - n]) for n in range(32_768)]
assert [each["name"] for each in result["warnings"]] == sorted(map(", ".join, shorts))

# Each gate has a pin of its own, a shared one and a hidden one.
gates = {
    f"G{n}": {"pins": {f"p{n}": [0, 1], "8": [0, 0]}, "shared": ["8"], "hidden": {"4": "GND"}}
    for n in range(100_000)
}
main = {
    "parts": {f"g{n}": {"symbol": f"G{n}", "at": [n, 0], "package": "U1"} for n in range(100_000)},
    "labels": [{"text": f"L{n}", "at": [n, 0]} for n in range(100_000)],
}
result = convert("a package of 100,000 gates", {"main": main}, symbols=gates)
assert counts(result) == [1, 0, 100_002, 1], counts(result)
assert result["warnings"] == [{"kind": "joined_by_pin", "name": "U1/8"}]

# Every other package has its shared pin on two labels.
channel = {
    "parts": {
        f"g{n}": {"symbol": f"G{n % 2}", "at": [n, 0], "package": f"U{n // 2}"} for n in range(100)
    },
    "labels": [{"text": f"L{n}", "at": [n, 0]} for n in range(100) if n % 4 != 3],
}
main = {"subsheets": {f"c{n}": {"sheet": "channel"} for n in range(1000)}}
result = convert("50,000 packages", {"main": main, "channel": channel}, symbols=gates)
assert counts(result) == [50_000, 1, 150_000, 25_000], counts(result)
shorts = [f"U{n}_c{copy}/8" for n in range(0, 50, 2) for copy in range(1000)]
assert [each["name"] for each in result["warnings"]] == sorted(shorts)

numbers = [str(n) for n in range(100_000)]
wide = {"W": {"pins": {number: [0, int(number)] for number in numbers}, "shared": numbers}}
main = {"parts": {f"g{n}": {"symbol": "W", "at": [n, 0], "package": "U1"} for n in range(2)}}
result = convert("100,000 shared pins", {"main": main}, symbols=wide)
assert [each["pin"] for each in result["unconnected"]] == numbers

# Pin 1 of every other part is marked, and as many marks just miss. They're given from right to left.
row = range(100_000)
main = {
    "parts": {f"R{n}": {"symbol": "R", "at": [4 * n, 0]} for n in row},
    "no_connects": [[4 * n - 1, n % 2] for n in reversed(row)],
}
result = convert("100,000 marks", {"main": main})
marked = [(each["part"], each["pin"]) for each in result["unconnected"] if "no_connect" in each]
assert marked == [(f"R{n}", "1") for n in row[::2]], counts(result)
assert [each["at"] for each in result["warnings"]] == [[4 * n - 1, 1] for n in row[1::2]]

# Each part is shorted by two taps that meet on the bus. One has a mark, and the other a label that's
# global on the subsheet.
main = {
    "parts": {f"R{n}": {"symbol": "R", "at": [0, n]} for n in row},
    "buses": [[[0, -1], [0, 100_000]]],
    "wires": [[[x, n], [0, n]] for n in reversed(row) for x in [-1, 1]],
    "labels": [{"text": "D[0..7]", "at": [0, y]} for y in [-1, 100_000]]
    + [{"text": f"{side}{n}", "at": [x, n]} for n in row for side, x in [("A", -1), ("B", 1)]],
    "no_connects": [[-1, n] for n in row],
    "subsheets": {"a": {"sheet": "chip"}},
}
chip = {"parts": {"U1": {"symbol": "U", "at": [0, 0]}}}
symbols = {
    "R": {"pins": {"1": [-1, 0], "2": [1, 0]}},
    "U": {"pins": {}, "hidden": {str(n): f"B{n}" for n in row}},
}
result = convert("400,000 mistakes", {"main": main, "chip": chip}, symbols=symbols)
by_text = sorted(numbers)
assert result["warnings"] == (
    [{"kind": "connected_no_connect", "name": f"R{n}/1"} for n in by_text]
    + [{"kind": "apart_from_global", "sheet": "main", "name": f"B{n}"} for n in by_text]
    + [{"kind": "shorted_part", "name": f"R{n}"} for n in by_text]
    + [{"kind": "joined_taps", "sheet": "main", "at": [0, n]} for n in row]
), counts(result)

# The channels whose names are too long come first, and would be cut to the others' names.
main = {"subsheets": {f"ch_{n}": {"sheet": "channel"} for n in reversed(row)}}
result = convert("100,000 channels", {"main": main, "channel": chain(1)}, "--max-name", "10")
assert [each["name"] for each in result["parts"][::-1][:10_000]] == [
    f"R0_ch_{n}" for n in range(10_000)
]
