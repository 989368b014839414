#!/usr/bin/env python3
"""Runs the built program, $PROGRAM, on layouts and lists far larger than a shop would write."""
import os
import subprocess
from collections import Counter

HEADING = "sheet 99999.9 99999.9 x\nblade 3\ntrim 10\n"


def run(command, text, *options):
    return subprocess.run(
        [os.environ["PROGRAM"], command, "-", *options],
        input=text.encode(), capture_output=True, timeout=300,
    )


def write(rects):
    lines = (f"part {x} {y} {length} {width} x p{n}\n" for n, (x, y, length, width) in enumerate(rects))
    return run("write", HEADING + "".join(lines))


def expect_round_trip(rects):
    """Checks the parts that `read` prints against the drawing. Returns the file and its summary."""
    written = write(rects)
    assert written.returncode == 0, written.stderr[:500]
    listed = run("read", written.stdout.decode())
    assert listed.returncode == 0, listed.stderr[:500]

    _, _, parts, _, areas = listed.stdout.decode().split("\n\n")
    found = sorted(row.split() for row in parts.splitlines()[1:])
    drawn = sorted(
        f"p{n} {length} x {width} {x}, {y} x".split() for n, (x, y, length, width) in enumerate(rects)
    )
    assert found == drawn

    *shares, sheet = (int(row.split()[1].replace(",", "").replace(".", "")) for row in areas.splitlines())
    assert sum(shares) == sheet == 999_999**2
    return written.stdout.decode(), written.stderr.decode()


grid = [(10 + 303 * column, 10 + 303 * row, 300, 300) for row in range(320) for column in range(320)]
_, summary = expect_round_trip(grid)
assert "the same as the old writer's" in summary

# With one part narrower, these aren't simple rows. The end ties with the side, until a column goes.
uneven = [(10, 10, 300, 299)] + grid[1:]
file, _ = expect_round_trip(uneven)
assert file.splitlines()[4] == "1 STRIP 003000"
file, _ = expect_round_trip([rect for rect in uneven if rect[0] < grid[-1][0]])
assert file.splitlines()[4:7] == ["1 STRIP 999799", "2 STRIP 966540", "3 STRIP 003000"]
offcuts = run("read", file).stdout.decode().split("\n\n")[3]
assert offcuts.splitlines()[-1].split() == "3322.9 x 99979.9 96667, 10".split()

# Each part has to come off before the next can, so each is a level deeper.
stairs = []
for step in range(1500):
    corner = 10 + 23 * step
    stairs.append((corner, corner, 90_000 - corner, 20))
    stairs.append((corner, corner + 23, 20, 90_000 - corner - 23))
file, _ = expect_round_trip(stairs)
assert "\r\n3000 PART " in file

# A frame of four parts locks up the whole grid, and only the frame is named.
inner = [(x + 100, y + 100, length, width) for x, y, length, width in grid]
frame = [(10, 10, 99_000, 50), (99_013, 10, 50, 99_000), (63, 99_013, 99_000, 50), (10, 63, 50, 99_000)]
refused = write(inner + frame)
named = sorted(row.split(":")[0].strip() for row in refused.stderr.decode().splitlines()[1:-1])
assert refused.returncode == 1 and refused.stdout == b""
assert named == [f"p{len(inner) + n}" for n in range(4)], named[:20]


def expect_arranged(heading, needs, *options):
    """Checks the parts that `arrange` prints against the list. Returns each sheet's layout."""
    lines = (f"need {count} {length} {width} x p{n}\n" for n, (count, length, width) in enumerate(needs))
    arranged = run("arrange", heading + "".join(lines), *options)
    assert arranged.returncode == 0, arranged.stderr[:500]

    printed = arranged.stdout.decode()
    found = Counter(row.split(" ", 3)[3] for row in printed.splitlines() if row.startswith("part"))
    assert found == {f"{length} {width} x p{n}": count for n, (count, length, width) in enumerate(needs)}
    return printed.split("\n\n")


# The longest lists: with a sheet for each piece, with one for them all, and in between.
PLYWOOD = "sheet 2440 1220 x\nblade 3.2\ntrim 10\n"
assert len(expect_arranged(PLYWOOD, [(10_000, 1300, 1100)])) == 10_000

varied = [(1, 50 + n * 389 % 1151, 50 + n * 211 % 653) for n in range(10_000)]
for stem, heading in [("huge", HEADING), ("plywood", PLYWOOD)]:
    sheets = expect_arranged(heading, varied, "--out", stem)
    assert sum(name.startswith(stem) for name in os.listdir()) == len(sheets)
    with open(f"{stem}-{len(sheets)}.saw", "rb") as last:
        assert last.read() == run("write", sheets[-1]).stdout
