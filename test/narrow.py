#!/usr/bin/env python3
"""Checks that the built program, $PROGRAM, is quick on its default grid with a narrow network.

Each is timed against the same network undivided. These are processor times, so a slow or a busy
machine changes both alike.
"""
import math
import os
import random
import resource
import subprocess
import sys

from large import expect_same, name, write_csv, write_survey

# They take about as long as undivided. A grid that cuts one lengthwise can make that 1,000.
MAX_RATIO = 5

# This much is allowed besides, since an undivided run may be too short to time well.
SPARE_SECONDS = 0.5


def corridor(rows, length):
    """Each mark is leveled to the next along its row, and to the one beside it in the next row."""
    along = [((at - 1, row), (at, row)) for at in range(1, length) for row in range(rows)]
    return along + [((at, row - 1), (at, row)) for at in range(length) for row in range(1, rows)]


def timed_run(options):
    """Returns the rows of the heights, less their roles, and the processor time."""
    before = resource.getrusage(resource.RUSAGE_CHILDREN).ru_utime
    command = [os.environ["PROGRAM"], "observations.csv", "benchmarks.csv"] + options
    run = subprocess.run(command, capture_output=True, text=True, check=True, timeout=60)
    heights = [row.split()[:3] for row in run.stdout.split("\n\n")[2].splitlines()[2:]]
    return heights, resource.getrusage(resource.RUSAGE_CHILDREN).ru_utime - before


def check(title, pairs, place):
    """`place` gives the x and y of the mark at a position along a row."""
    write_survey(pairs)
    marks = {mark for pair in pairs for mark in pair}
    write_csv("xy.csv", ["mark", "x", "y"], [[name(mark), *place(*mark)] for mark in sorted(marks)])
    expected, undivided = timed_run([])
    heights, seconds = timed_run(["--grid", "xy.csv"])
    print(f"{title}: {seconds:.2f} s on the grid, and {undivided:.2f} s undivided", flush=True)
    assert seconds <= MAX_RATIO * undivided + SPARE_SECONDS, title
    expect_same(heights, expected)


def check_drawn(seed):
    """A corridor of any width and length, in any units, that runs along an axis or nearly does."""
    rng = random.Random(seed)
    rows = rng.choice([1, 2, 2, 3, 4, 6, 10, 20])
    length = rng.randint(2000, 20_000) // rows
    unit, wander = rng.choice([1, 1e-3, 1e3]), rng.choice([0, 0, 1, 8])
    angle = math.radians(rng.choice([0, 0, 0.001, 1]) + rng.choice([0, 90]))

    # Two far marks on spurs make the whole network as wide as it's long.
    spurs = [((0, 0), (0, side * length)) for side in rng.choice([[], [], [-1, 1]])]

    def place(at, row):
        along, across = 25 * at, 10 * (row - 0.5) + rng.uniform(-wander, wander)
        x = along * math.cos(angle) - across * math.sin(angle)
        return unit * x, along * math.sin(angle) + across * math.cos(angle)

    check(f"seed {seed}, {rows} rows of {length}", corridor(rows, length) + spurs, place)


# An argument sets the number that are drawn, for a longer search by hand.
for seed in range(int(sys.argv[1]) if len(sys.argv) > 1 else 30):
    check_drawn(seed)

railway = corridor(2, 8000)
check("a railway", railway, lambda at, row: (25 * at, 10 * row))
check("a railway along y", railway, lambda at, row: (10 * row, 25 * at))
check("a railway in kilometers", railway, lambda at, row: (at / 40, 10 * row))
check("six rows", corridor(6, 3000), lambda at, row: (25 * at, 10 * row))
