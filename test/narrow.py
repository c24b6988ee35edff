#!/usr/bin/env python3
"""Checks that the built program, $PROGRAM, is quick on its default grid with a narrow network.

Each is timed against the same network undivided. These are processor times, so a slow or a busy
machine changes both alike.
"""
import math
import random
import sys

from program import run
from surveys import GRID, expect_same, write_coordinates, write_survey

# They take about as long as undivided. A grid that cuts one lengthwise can make that 1,000.
MAX_RATIO = 5

# This much is allowed besides, since an undivided run may be too short to time well.
SPARE_SECONDS = 0.5


def corridor(rows, length):
    """Each mark is leveled to the next along its row, and to the one beside it in the next row."""
    along = [((at - 1, row), (at, row)) for at in range(1, length) for row in range(rows)]
    return along + [((at, row - 1), (at, row)) for at in range(length) for row in range(1, rows)]


def check(title, pairs, place):
    """`place` gives the x and y of the mark at a position along a row."""
    write_survey(pairs)
    write_coordinates(pairs, place)
    whole, divided = run([], timeout=60), run(GRID, timeout=60)
    times = f"{divided.seconds:.2f} s on the grid, and {whole.seconds:.2f} s undivided"
    print(f"{title}: {times}", flush=True)
    assert divided.seconds <= MAX_RATIO * whole.seconds + SPARE_SECONDS, title
    expect_same(divided.heights(), whole.heights())


def check_drawn(seed):
    """A corridor of any width and length, in any units, that runs along an axis or nearly does."""
    rng = random.Random(seed)
    rows = rng.choice([1, 2, 2, 3, 4, 6, 10, 20])
    length = rng.randint(2000, 20_000) // rows
    unit, wander = rng.choice([1, 1e-3, 1e3]), rng.choice([0, 0, 1, 8])
    angle = math.radians(rng.choice([0, 0, 0.001, 1]) + rng.choice([0, 90]))

    # Two far marks on spurs make the whole network as wide as it's long.
    spurs = [((0, 0), (0, side * length)) for side in rng.choice([[], [], [-1, 1]])]

    def place(at, row):
        along, across = 25 * at, 10 * (row - 0.5) + rng.uniform(-wander, wander)
        x = along * math.cos(angle) - across * math.sin(angle)
        return unit * x, along * math.sin(angle) + across * math.cos(angle)

    check(f"seed {seed}, {rows} rows of {length}", corridor(rows, length) + spurs, place)


# An argument sets the number that are drawn, for a longer search by hand.
for seed in range(int(sys.argv[1]) if len(sys.argv) > 1 else 30):
    check_drawn(seed)

railway = corridor(2, 8000)
check("a railway", railway, lambda at, row: (25 * at, 10 * row))
check("a railway along y", railway, lambda at, row: (10 * row, 25 * at))
check("a railway in kilometers", railway, lambda at, row: (at / 40, 10 * row))
check("six rows", corridor(6, 3000), lambda at, row: (25 * at, 10 * row))
