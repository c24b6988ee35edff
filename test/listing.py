#!/usr/bin/env python3
"""Rejects listed lines from large networks with the built program, $PROGRAM.

The results have to be those of deleting the lines by hand. And listing what --reject finds has to
give the same rows, suspects and doubtful marks as finding it.
"""
import random
import sys

from program import run
from surveys import GRID, expect_as_deleted, expect_same, mesh, write_observations, write_survey


def listing(lines):
    return ["--reject-lines", ",".join(map(str, lines))]


def check_as_deleted(title, pairs, count):
    _, _, observations = write_survey(pairs)
    lines = random.Random(4).sample(range(2, len(pairs) + 2), count)
    for line in lines:
        observations[line - 2][2] = 1e12
    write_observations(observations)
    report = run(GRID + listing(lines))
    rejected = report.rows("Rejected")
    assert [(int(row[0]), row[5]) for row in rejected] == [(line, "listed") for line in lines]

    plain = expect_as_deleted(report, observations)
    times = f"{report.seconds:.1f} s with {count} listed, {plain.seconds:.1f} s without"
    print(f"{title} of {len(pairs)}: {times}")


def check_as_found(pairs):
    _, _, observations = write_survey(pairs)
    for at in random.Random(5).sample(range(len(pairs)), 6):
        observations[at][2] += 0.5
    write_observations(observations)
    finding = run(GRID + ["--reject", "5"])
    found = finding.rows("Rejected")
    assert len(found) == 6 and any(row[-1] == "DOUBTFUL" for row in finding.rows("Heights"))

    for count, more in [(6, []), (4, ["--reject", "5", "--max-rejected", "2"])]:
        report = run(GRID + listing(row[0] for row in found[:count]) + more)
        rejected = [row[:5] + ["listed"] + row[6:] for row in found[:count]] + found[count:]
        expect_same(report.rows("Rejected"), rejected)
        for title in ["Blocks", "Heights", "Residuals"]:
            expect_same(report.rows(title), finding.rows(title))


# An argument multiplies the first two networks' widths, for timing larger ones by hand.
scale = int(sys.argv[1]) if len(sys.argv) > 1 else 1
check_as_deleted("a city", mesh(155 * scale, 1), 50)
check_as_deleted("a country", mesh(30 * scale, 28), 20)
check_as_found(mesh(30, 28))
