"""Large surveys with known heights, and ways to compare their reports.

A survey is given as the pairs of points that are leveled, and each point (x, y) is a mark.
"""
import math
import random

from program import run, write_csv

SIGMA = 0.001

# The options for the default grid.
GRID = ["--grid", "xy.csv"]


def mesh(side, sections):
    """Nodal marks on a square, each joined to the next by a line of so many sections."""
    pairs = []
    for a in range(0, side * sections, sections):
        for b in range((side - 1) * sections):
            pairs += [((a, b), (a, b + 1)), ((b, a), (b + 1, a))]
    return pairs


def name(point):
    return f"P{point[0]}_{point[1]}"


def write_observations(observations):
    write_csv("observations.csv", "from,to,difference,length", observations)


def write_coordinates(pairs, place):
    """`place` gives the coordinates of the mark at a point."""
    points = sorted({point for pair in pairs for point in pair})
    write_csv("xy.csv", "mark,x,y", [(name(point), *place(*point)) for point in points])


def write_survey(pairs):
    """Writes the files, and returns the true heights, the benchmarks and the observations."""
    rng = random.Random(1)
    points = sorted({point for pair in pairs for point in pair})
    truth = {name(point): round(rng.uniform(0, 4000), 5) for point in points}
    fixed = {name(points[at]) for at in (0, len(points) // 3, -1)}
    observations = []
    for a, b in pairs:
        length = round(rng.uniform(0.2, 3), 2)
        error = rng.gauss(0, SIGMA * math.sqrt(length))
        observations.append([name(a), name(b), truth[name(b)] - truth[name(a)] + error, length])

    write_csv("benchmarks.csv", "mark,height", [(mark, truth[mark]) for mark in sorted(fixed)])
    write_coordinates(pairs, lambda x, y: (x, y))
    write_observations(observations)
    return truth, fixed, observations


def expect_same(rows, expected):
    """About one number in a million is so near a rounding boundary that its last digit may differ."""
    assert len(rows) == len(expected)
    unequal = [(a, b) for pair in zip(rows, expected) for a, b in zip(*pair) if a != b]
    assert len(unequal) <= 5, unequal[:10]
    for a, b in unequal:
        assert "." in a and abs(int(a.replace(".", "")) - int(b.replace(".", ""))) == 1, (a, b)


def expect_as_deleted(report, observations):
    """Expects deleting the report's rejected lines by hand to give its results. Returns that run."""
    rejected = {line for line, _ in report.rejections()}

    # Blank rows keep the line numbers.
    write_observations([] if line in rejected else row for line, row in enumerate(observations, 2))
    plain = run(GRID)
    expect_same(report.rows("Residuals"), plain.rows("Residuals"))
    expect_same(sorted(report.heights()), sorted(plain.heights()))
    return plain
