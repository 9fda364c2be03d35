#!/usr/bin/env python3
"""Checks that --out never replaces the drawing, however it's read, but does replace other files."""
import itertools
import os
import pathlib
import subprocess
import tempfile

DRAWING = b'{"top": "main", "sheets": {"main": {}}}\n'
READS = [
    '"$PROGRAM" board.json',
    '"$PROGRAM" symbolic.json',
    '"$PROGRAM" - < board.json',
    '"$PROGRAM" /dev/stdin < board.json',
    'cat board.json | "$PROGRAM" -',
    'cat board.json | "$PROGRAM" /dev/stdin',
    '"$PROGRAM" <(cat board.json)',
]
OWN_NAMES = ["board.json", "./board.json", "symbolic.json", "hard.json"]
OTHER_NAMES = ["new.json", "same_size.json"]

wrong = []
for read, out in itertools.product(READS, OWN_NAMES + OTHER_NAMES):
    with tempfile.TemporaryDirectory() as name:
        folder = pathlib.Path(name)
        (folder / "board.json").write_bytes(DRAWING)
        (folder / "same_size.json").write_bytes(b"x" * len(DRAWING))
        os.symlink("board.json", folder / "symbolic.json")
        os.link(folder / "board.json", folder / "hard.json")

        command = f"{read} --quiet --out {out}"
        code = subprocess.run(["bash", "-c", command], cwd=folder, capture_output=True).returncode
        if out in OWN_NAMES:
            is_right = code == 2 and (folder / out).read_bytes() == DRAWING
        else:
            is_right = code == 0 and b'"groups"' in (folder / out).read_bytes()
        if not is_right or (folder / "board.json").read_bytes() != DRAWING:
            wrong.append(f"{command} exited with {code}")

assert not wrong, "\n".join([f"{len(wrong)} runs went wrong:", *wrong])
