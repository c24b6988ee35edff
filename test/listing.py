#!/usr/bin/env python3
"""Rejects listed lines from large networks with the built program, $PROGRAM.

The results have to be those of deleting the lines by hand. And listing what --reject finds has to
give the same rows, suspects and doubtful marks as finding it.
"""
import random
import sys

from large import expect_same, mesh, timed_run, write_csv, write_survey

HEADER = ["from", "to", "difference", "length"]


def listing(lines):
    return ["--reject-lines", ",".join(map(str, lines))]


def check_as_deleted(title, pairs, count):
    _, _, observations = write_survey(pairs)
    lines = random.Random(4).sample(range(2, len(pairs) + 2), count)
    for line in lines:
        observations[line - 2][2] = 1e12
    write_csv("observations.csv", HEADER, observations)
    (_, rejected, heights, residuals), _, seconds = timed_run(listing(lines))
    assert [(int(row[0]), row[5]) for row in rejected] == [(line, "listed") for line in lines]

    # Blank rows keep the line numbers.
    for line in lines:
        observations[line - 2] = []
    write_csv("observations.csv", HEADER, observations)
    (_, plain_heights, plain_residuals), _, plain_seconds = timed_run([])
    expect_same(residuals, plain_residuals)
    expect_same(sorted(row[:3] for row in heights), sorted(row[:3] for row in plain_heights))
    print(f"{title} of {len(pairs)}: {seconds:.1f} s with {count} listed, {plain_seconds:.1f} s without")


def check_as_found(pairs):
    _, _, observations = write_survey(pairs)
    for at in random.Random(5).sample(range(len(pairs)), 6):
        observations[at][2] += 0.5
    write_csv("observations.csv", HEADER, observations)
    (blocks, found, heights, residuals), _, _ = timed_run(["--reject", "5"])
    assert len(found) == 6 and any(row[-1] == "DOUBTFUL" for row in heights)

    for count, more in [(6, []), (4, ["--reject", "5", "--max-rejected", "2"])]:
        sections, _, _ = timed_run(listing(row[0] for row in found[:count]) + more)
        rejected = [row[:5] + ["listed"] + row[6:] for row in found[:count]] + found[count:]
        for rows, expected in zip(sections, [blocks, rejected, heights, residuals], strict=True):
            expect_same(rows, expected)


# An argument multiplies the first two networks' widths, for timing larger ones by hand.
scale = int(sys.argv[1]) if len(sys.argv) > 1 else 1
check_as_deleted("a city", mesh(155 * scale, 1), 50)
check_as_deleted("a country", mesh(30 * scale, 28), 20)
check_as_found(mesh(30, 28))
