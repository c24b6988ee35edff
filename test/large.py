#!/usr/bin/env python3
"""Adjusts large networks with the built program, $PROGRAM, on real threads.

Each is adjusted undivided and along grids, and the reports have to agree. The heights are also put
back into the normal equations, and compared with the true ones that the observations came from.
Then some are given blunders or moved benchmarks, for --reject to find.
"""
import math
import os
import random
import resource
import subprocess
import sys
import time

SIGMA = 0.001


def mesh(side, sections):
    """Nodal marks on a square, each joined to the next by a line of so many sections."""
    pairs = []
    for a in range(0, side * sections, sections):
        for b in range((side - 1) * sections):
            pairs += [((a, b), (a, b + 1)), ((b, a), (b + 1, a))]
    return pairs


def hub(side):
    """Every mark is leveled twice from the one in the middle."""
    middle = (side // 2, side // 2)
    return [(middle, (x, y)) for x in range(side) for y in range(side) if (x, y) != middle] * 2


def name(point):
    return f"P{point[0]}_{point[1]}"


def write_csv(path, header, rows):
    with open(path, "w") as file:
        file.write("".join(",".join(map(str, row)) + "\n" for row in [header] + rows))


def adjust(title, options):
    """Returns the rows of the report's heights and of its residuals, and the progress log."""
    start = time.monotonic()
    command = [os.environ["PROGRAM"], "observations.csv", "benchmarks.csv"] + options
    run = subprocess.run(command, capture_output=True, text=True, check=True)
    print(f"{title} {' '.join(options)}: {time.monotonic() - start:.1f} s")
    _, blocks, heights, residuals = (
        [line.split() for line in section.splitlines()[2:]] for section in run.stdout.split("\n\n")
    )
    for step in ["reducing", "added to the junction system", "heights recovered"]:
        logged = [line.split()[1] for line in run.stderr.splitlines() if step in line]
        assert sorted(logged) == sorted(f"{block[0]}:" for block in blocks), step
    return [row[:3] for row in heights], residuals


def expect_same(rows, expected):
    """About one number in a million is so near a rounding boundary that its last digit may differ."""
    assert len(rows) == len(expected)
    unequal = [(a, b) for pair in zip(rows, expected) for a, b in zip(*pair) if a != b]
    assert len(unequal) <= 5, unequal[:10]
    for a, b in unequal:
        assert "." in a and abs(int(a.replace(".", "")) - int(b.replace(".", ""))) == 1, (a, b)


def write_survey(pairs):
    """Writes the files, and returns the true heights, the benchmarks and the observations."""
    rng = random.Random(1)
    points = sorted({point for pair in pairs for point in pair})
    truth = {name(point): round(rng.uniform(0, 4000), 5) for point in points}
    fixed = {name(points[at]) for at in (0, len(points) // 3, -1)}
    observations = []
    for a, b in pairs:
        length = round(rng.uniform(0.2, 3), 2)
        error = rng.gauss(0, SIGMA * math.sqrt(length))
        observations.append([name(a), name(b), truth[name(b)] - truth[name(a)] + error, length])

    write_csv("benchmarks.csv", ["mark", "height"], [[mark, truth[mark]] for mark in sorted(fixed)])
    write_csv("xy.csv", ["mark", "x", "y"], [[name(point), *point] for point in points])
    write_csv("observations.csv", ["from", "to", "difference", "length"], observations)
    return truth, fixed, observations


def check(title, pairs):
    truth, fixed, observations = write_survey(pairs)
    title = f"{title} of {len(truth)} marks and {len(pairs)} observations"
    heights, residuals = adjust(title, [])
    for options in [[], ["--cells", "30"]]:
        divided_heights, divided_residuals = adjust(title, ["--grid", "xy.csv"] + options)
        expect_same(divided_heights + divided_residuals, heights + residuals)

    # Each height is the weighted mean of what its observations say, as nearly as it's printed.
    height = {mark: float(value) for mark, value, _ in heights}
    pull, weight = dict.fromkeys(height, 0.0), dict.fromkeys(height, 0.0)
    for a, b, difference, length in observations:
        for mark, sign in [(a, 1), (b, -1)]:
            pull[mark] += sign * (height[b] - height[a] - difference) / length
            weight[mark] += 1 / length
    assert all(abs(pull[mark] / weight[mark]) <= 1.01e-5 for mark in truth if mark not in fixed)
    assert all(abs(height[mark] - truth[mark]) <= 5.5 * float(mm) / 1000 for mark, _, mm in heights)
    assert sum(row[-1] == "OUTLIER" for row in residuals) <= 0.005 * len(pairs)

    # A blunder of a meter is flagged, and no residual is worse.
    blunder = len(pairs) // 2
    observations[blunder][2] += 1
    write_csv("observations.csv", ["from", "to", "difference", "length"], observations)
    _, residuals = adjust(title, ["--grid", "xy.csv"])
    assert residuals[blunder][-1] == "OUTLIER"
    assert abs(float(residuals[blunder][-2])) == max(abs(float(row[-2])) for row in residuals)


def timed_run(options):
    """Returns the rows of each section after the summary, the log, and the processor time."""
    before = resource.getrusage(resource.RUSAGE_CHILDREN).ru_utime
    command = [os.environ["PROGRAM"], "observations.csv", "benchmarks.csv", "--grid", "xy.csv"]
    run = subprocess.run(command + options, capture_output=True, text=True, check=True)
    sections = [[row.split() for row in each.splitlines()[2:]] for each in run.stdout.split("\n\n")]
    return sections[1:], run.stderr, resource.getrusage(resource.RUSAGE_CHILDREN).ru_utime - before


def check_default_grid(side, cells, degrees):
    """A square mesh, however it's turned, gets the cells that its number of marks calls for."""
    pairs = mesh(side, 1)
    write_survey(pairs)
    cos, sin = math.cos(math.radians(degrees)), math.sin(math.radians(degrees))
    points = [(x, y) for x in range(side) for y in range(side)]
    turned = [[name((x, y)), x * cos - y * sin, x * sin + y * cos] for x, y in points]
    write_csv("xy.csv", ["mark", "x", "y"], turned)
    assert timed_run([])[0][0] == timed_run(["--cells", str(cells)])[0][0], (side, degrees)


def check_rejecting(title, pairs, count):
    """Twenty blunders are found, and the report is the one that deleting those lines gives."""
    truth, _, observations = write_survey(pairs)
    rng = random.Random(2)
    blunders = {at + 2 for at in rng.sample(range(len(pairs)), 20)}
    for line in blunders:
        observations[line - 2][2] += rng.choice([-1, 1]) * rng.uniform(0.2, 1)
    header = ["from", "to", "difference", "length"]
    write_csv("observations.csv", header, observations)
    (_, rejected, heights, residuals), log, seconds = timed_run(["--reject", "5"])

    # Each blunder is rejected, or is a suspect.
    found = []
    for row in rejected:
        ranges = [word.strip(",").split("-") for word in [row[0]] + row[6:] if word != "-"]
        found += [n for n in blunders if any(int(ends[0]) <= n <= int(ends[-1]) for ends in ranges)]
    assert len(rejected) == count and sorted(found) == sorted(blunders), (len(rejected), found)
    for mark, height, mm, *_, doubt in heights:
        assert doubt == "DOUBTFUL" or abs(float(height) - truth[mark]) <= 5.5 * float(mm) / 1000

    # Blank rows keep the line numbers.
    for row in rejected:
        observations[int(row[0]) - 2] = []
    write_csv("observations.csv", header, observations)
    (_, plain_heights, plain_residuals), _, plain_seconds = timed_run([])
    expect_same(residuals, plain_residuals)
    expect_same(sorted(row[:3] for row in heights), sorted(row[:3] for row in plain_heights))

    ratio = seconds / (count + 1) / plain_seconds
    print(f"{title} of {len(pairs)} observations: each rejection takes {ratio:.1f} of a plain run")
    assert "close call" not in log and ratio <= 3


def check_moved_benchmarks(title, pairs):
    """Three benchmarks have moved 100 mm, and each height that they leave wrong is doubtful."""
    truth, fixed, _ = write_survey(pairs)
    others = random.Random(3).sample(sorted(set(truth) - fixed), 150)
    given = {mark: truth[mark] for mark in sorted(fixed) + others}
    for mark in others[:3]:
        given[mark] += 0.1
    write_csv("benchmarks.csv", ["mark", "height"], list(given.items()))
    (_, rejected, heights, _), _, seconds = timed_run(["--sigma", "1", "--reject", "5"])

    wrong = {mark for mark, height, *_ in heights if abs(float(height) - truth[mark]) > 0.05}
    doubtful = {row[0] for row in heights if row[-1] == "DOUBTFUL"}
    print(f"{title}: {len(rejected)} rejected in {seconds:.1f} s, {len(doubtful)} doubtful")
    assert wrong <= doubtful, f"{len(wrong - doubtful)} heights are off with no warning"
    assert len(wrong) > 3 and len(doubtful) < len(truth) / 100


if __name__ == "__main__":
    # An argument multiplies the first three networks' widths, for timing larger ones by hand.
    scale = int(sys.argv[1]) if len(sys.argv) > 1 else 1
    check("a city", mesh(220 * scale, 1))
    check("a country", mesh(40 * scale, 30))
    check("a hub", hub(220 * scale))
    for side, cells, degrees in [(45, 2, 0), (134, 3, 0), (134, 3, 20), (134, 3, 45), (178, 4, 0)]:
        check_default_grid(side, cells, degrees)
    check_rejecting("a city", mesh(155, 1), 20)

    # Two of these blunders are in lines that meet, and look like blunders in that mark's other two.
    check_rejecting("a country", mesh(30, 28), 21)

    one_way = mesh(21, 28)
    check_moved_benchmarks("a country leveled one way", one_way)
    check_moved_benchmarks("a country leveled both ways", one_way + [(b, a) for a, b in one_way])
