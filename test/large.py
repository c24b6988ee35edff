#!/usr/bin/env python3
"""Adjusts large networks with the built program, $PROGRAM, on real threads.

Each is adjusted undivided and along grids, and the reports have to agree. The heights are also put
back into the normal equations, and compared with the true ones that the observations came from.
Then some are given blunders or moved benchmarks, for --reject to find.
"""
import math
import random
import sys
import time

from program import run, write_csv
from surveys import (
    GRID,
    expect_as_deleted,
    expect_same,
    mesh,
    write_coordinates,
    write_observations,
    write_survey,
)


def hub(side):
    """Every mark is leveled twice from the one in the middle."""
    middle = (side // 2, side // 2)
    return [(middle, (x, y)) for x in range(side) for y in range(side) if (x, y) != middle] * 2


def adjust(title, options):
    """Returns the rows of the heights and of the residuals, having checked each block's progress."""
    start = time.monotonic()
    report = run(options)
    print(f"{title} {' '.join(options)}: {time.monotonic() - start:.1f} s")
    for step in ["reducing", "added to the junction system", "heights recovered"]:
        logged = [line.split()[1] for line in report.log.splitlines() if step in line]
        assert sorted(logged) == sorted(f"{block[0]}:" for block in report.rows("Blocks")), step
    return report.heights(), report.rows("Residuals")


def check(title, pairs):
    truth, fixed, observations = write_survey(pairs)
    title = f"{title} of {len(truth)} marks and {len(pairs)} observations"
    heights, residuals = adjust(title, [])
    for options in [[], ["--cells", "30"]]:
        divided_heights, divided_residuals = adjust(title, GRID + options)
        expect_same(divided_heights + divided_residuals, heights + residuals)

    # Each height is the weighted mean of what its observations say, as nearly as it's printed.
    height = {mark: float(value) for mark, value, _ in heights}
    pull, weight = dict.fromkeys(height, 0.0), dict.fromkeys(height, 0.0)
    for a, b, difference, length in observations:
        for mark, sign in [(a, 1), (b, -1)]:
            pull[mark] += sign * (height[b] - height[a] - difference) / length
            weight[mark] += 1 / length
    assert all(abs(pull[mark] / weight[mark]) <= 1.01e-5 for mark in truth if mark not in fixed)
    assert all(abs(height[mark] - truth[mark]) <= 5.5 * float(mm) / 1000 for mark, _, mm in heights)
    assert sum(row[-1] == "OUTLIER" for row in residuals) <= 0.005 * len(pairs)

    # A blunder of a meter is flagged, and no residual is worse.
    blunder = len(pairs) // 2
    observations[blunder][2] += 1
    write_observations(observations)
    _, residuals = adjust(title, GRID)
    assert residuals[blunder][-1] == "OUTLIER"
    assert abs(float(residuals[blunder][-2])) == max(abs(float(row[-2])) for row in residuals)


def check_default_grid(side, cells, degrees):
    """A square mesh, however it's turned, gets the cells that its number of marks calls for."""
    pairs = mesh(side, 1)
    write_survey(pairs)
    cos, sin = math.cos(math.radians(degrees)), math.sin(math.radians(degrees))
    write_coordinates(pairs, lambda x, y: (x * cos - y * sin, x * sin + y * cos))
    expected = run(GRID + ["--cells", str(cells)]).rows("Blocks")
    assert run(GRID).rows("Blocks") == expected, (side, degrees)


def check_rejecting(title, pairs, count):
    """Twenty blunders are found, and the report is the one that deleting those lines gives."""
    truth, _, observations = write_survey(pairs)
    rng = random.Random(2)
    blunders = {at + 2 for at in rng.sample(range(len(pairs)), 20)}
    for line in blunders:
        observations[line - 2][2] += rng.choice([-1, 1]) * rng.uniform(0.2, 1)
    write_observations(observations)
    report = run(GRID + ["--reject", "5"])

    # Each blunder is rejected, or is a suspect.
    rejected = report.rejections()
    found = [each for line, suspects in rejected for each in [line] + suspects if each in blunders]
    assert len(rejected) == count and sorted(found) == sorted(blunders), (len(rejected), found)
    for mark, height, mm, *_, doubt in report.rows("Heights"):
        assert doubt == "DOUBTFUL" or abs(float(height) - truth[mark]) <= 5.5 * float(mm) / 1000

    plain = expect_as_deleted(report, observations)
    ratio = report.seconds / (count + 1) / plain.seconds
    print(f"{title} of {len(pairs)} observations: each rejection takes {ratio:.1f} of a plain run")
    assert "close call" not in report.log and ratio <= 3


def check_moved_benchmarks(title, pairs):
    """Three benchmarks have moved 100 mm, and each height that they leave wrong is doubtful."""
    truth, fixed, _ = write_survey(pairs)
    others = random.Random(3).sample(sorted(set(truth) - fixed), 150)
    given = {mark: truth[mark] for mark in sorted(fixed) + others}
    for mark in others[:3]:
        given[mark] += 0.1
    write_csv("benchmarks.csv", "mark,height", given.items())
    report = run(GRID + ["--sigma", "1", "--reject", "5"])
    rejected, heights = report.rows("Rejected"), report.rows("Heights")

    wrong = {mark for mark, height, *_ in heights if abs(float(height) - truth[mark]) > 0.05}
    doubtful = {row[0] for row in heights if row[-1] == "DOUBTFUL"}
    print(f"{title}: {len(rejected)} rejected in {report.seconds:.1f} s, {len(doubtful)} doubtful")
    assert wrong <= doubtful, f"{len(wrong - doubtful)} heights are off with no warning"
    assert len(wrong) > 3 and len(doubtful) < len(truth) / 100


# An argument multiplies the first three networks' widths, for timing larger ones by hand.
scale = int(sys.argv[1]) if len(sys.argv) > 1 else 1
check("a city", mesh(220 * scale, 1))
check("a country", mesh(40 * scale, 30))
check("a hub", hub(220 * scale))
for side, cells, degrees in [(45, 2, 0), (134, 3, 0), (134, 3, 20), (134, 3, 45), (178, 4, 0)]:
    check_default_grid(side, cells, degrees)
check_rejecting("a city", mesh(155, 1), 20)

# Two of these blunders are in lines that meet, and look like blunders in that mark's other two.
check_rejecting("a country", mesh(30, 28), 21)

one_way = mesh(21, 28)
check_moved_benchmarks("a country leveled one way", one_way)
check_moved_benchmarks("a country leveled both ways", one_way + [(b, a) for a, b in one_way])
