#!/usr/bin/env python3
"""Compares the built program, $PROGRAM, with an undivided solution in exact fractions.

The weights span all that the program accepts, where a solution in floats would be no reference.
If sigma is estimated and they go beyond 1e-6 to 1e6, a standard error can be too large for a float
to hold it to the tolerance, and then gets a relative one, as rule 1 of NOTES.md says.
"""
import random
import re
from fractions import Fraction

from fractions_model import solve
from program import run, write_csv


def any_weight(rng, decades):
    return Fraction(10) ** rng.randint(-decades, decades)


def expect_near(printed, exact, tolerance):
    """Allows the tolerance, and the rounding to the printed places."""
    rounding = 0.5001 * 10 ** -len(printed.split(".")[1])
    assert abs(float(printed) - exact) <= rounding + tolerance, (printed, float(exact))


def expect_tested(row, residual, redundancy, own_error, limit):
    """Checks a residual's test. It and its observation's own standard error are in millimeters."""
    if limit is None or redundancy < 0.999e-9:
        assert row[6:] == ["-", "unchecked"], row
    elif redundancy > 1.001e-9:
        standardized = residual and residual / (own_error * redundancy**0.5)

        # An observation that's within a nanometer of what the others say may get a residual of 0.
        if not (row[6] == "0.00" and abs(residual) < 1.01e-6 * redundancy):
            expect_near(row[6], standardized, 1e-3 + 1e-5 * abs(standardized))
        if abs(abs(standardized) - limit) > 0.006:
            assert row[7] == ("OUTLIER" if abs(standardized) > limit else "ok"), row


def check(rng, is_sigma_given, is_realistic, decades):
    size = rng.randint(2, 14)
    fixed = {rng.randrange(size): Fraction(rng.randint(-400_000, 9_000_000), 1000) for _ in range(2)}
    pairs = [(rng.randrange(mark), mark) for mark in range(1, size)]
    pairs += [rng.sample(range(size), 2) for _ in range(rng.randint(0, 20))]
    observations = [
        (a, b, Fraction(rng.randint(-500_000, 500_000), 1000), any_weight(rng, decades))
        for a, b in pairs
    ]
    if is_realistic:
        # As in a real survey, the observations agree to within a few millimeters.
        truth = [fixed.get(mark, Fraction(rng.randint(0, 9_000_000), 1000)) for mark in range(size)]
        observations = [
            (a, b, truth[b] - truth[a] + Fraction(rng.randint(-5, 5), 1000), weight)
            for a, b, _, weight in observations
        ]

    write_csv("benchmarks.csv", "mark,height", [(mark, float(h)) for mark, h in fixed.items()])
    write_csv("blocks.csv", "mark,block", [(mark, rng.choice("aaabbc ")) for mark in range(size)])
    rows = [(a, b, float(difference), float(weight)) for a, b, difference, weight in observations]
    write_csv("observations.csv", "from,to,difference,weight", rows)
    report = run(["--blocks", "blocks.csv"] + (["--sigma", "1"] if is_sigma_given else []))
    marks, residuals = report.rows("Heights"), report.rows("Residuals")

    heights, inverse = solve(size, fixed, observations)
    freedom = len(observations) - size + len(fixed)
    squares = sum(weight * (heights[b] - heights[a] - d) ** 2 for a, b, d, weight in observations)
    sigma = 1 if is_sigma_given or freedom == 0 else 1000 * (squares / freedom) ** 0.5
    assert len(marks) == size and len(residuals) == len(observations)
    for row in marks:
        mark = int(row[0])
        expect_near(row[1], heights[mark], 1e-6)
        standard_error = sigma * inverse[mark][mark] ** 0.5
        relative = 1e-6 * standard_error if decades > 6 else 0
        expect_near(row[2], standard_error, 1e-6 if is_sigma_given else max(1e-3, relative))

    limit = re.search(r"standardized beyond ([0-9.]+)", report.sections["Summary"])
    assert (limit is None) == (freedom < 2 and not is_sigma_given)
    for row, (a, b, difference, weight) in zip(residuals, observations):
        residual = 1000 * (heights[b] - heights[a] - difference)
        redundancy = 1 - weight * (inverse[a][a] + inverse[b][b] - 2 * inverse[a][b])
        expect_near(row[4], residual, 1e-3)
        expect_near(row[5], redundancy, 1e-9)
        expect_tested(row, residual, redundancy, sigma / weight**0.5, limit and float(limit[1]))


# Whether sigma is given, whether the observations nearly agree, and the weights' powers of ten.
KINDS = [(True, False, 12), (False, True, 6), (True, True, 6), (True, True, 12), (False, True, 12)]

for seed in range(100 * len(KINDS)):
    try:
        check(random.Random(seed), *KINDS[seed // 100])
    except AssertionError as failure:
        raise AssertionError(f"seed {seed}") from failure
