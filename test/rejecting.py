#!/usr/bin/env python3
"""Compares what the built program, $PROGRAM, rejects with the same rules in exact fractions.

The weights are powers of ten from 1e-6 to 1e6, and the differences are round numbers. So sections
of a line tie though their redundancies differ by up to 1e9, and some values fall right on a limit.
Each network is run in several divisions, which all have to reject the same lines, and list the same
suspects. In some, most lines are leveled two or three times.
"""
import math
import random
import sys
from fractions import Fraction

from fractions_model import solve
from program import run, write_csv

NORMAL_LIMIT = 3.2905267314919


def is_tau_outlier(size, freedom):
    """Pope's test of a standardized residual, by integrating its density."""
    def area(end, steps=2000):
        return sum(math.cos((k + 0.5) * end / steps) ** (freedom - 2) for k in range(steps)) * end

    return area(math.asin(min(1, size / freedom**0.5))) > 0.999 * area(math.pi / 2)


def reached(fixed, observations):
    found = set(fixed)
    for _ in observations:
        found |= {end for a, b, *_ in observations.values() if {a, b} & found for end in (a, b)}
    return found


def without(observations, lines):
    return {line: each for line, each in observations.items() if line not in lines}


def only_routes(size, fixed, kept):
    return {line for line in kept if len(reached(fixed, without(kept, [line]))) < size}


def only_route_sections(size, fixed, kept):
    """Returns the pair of marks of each section that's an only route."""
    def others(ends):
        return {line: each for line, each in kept.items() if set(each[:2]) != ends}

    sections = {frozenset(each[:2]) for each in kept.values()}
    return {ends for ends in sections if len(reached(fixed, others(ends))) < size}


def suspects_of(size, fixed, before, kept):
    alone = only_routes(size, fixed, kept) - only_routes(size, fixed, before)
    sections = only_route_sections(size, fixed, kept) - only_route_sections(size, fixed, before)
    return [line for line, each in kept.items() if line in alone or frozenset(each[:2]) in sections]


def choices(size, fixed, kept, is_sigma_given, limit):
    """Returns the line that goes next or None, and any other that rounding may fairly choose."""
    heights, inverse = solve(size, fixed, list(kept.values()))
    freedom = len(kept) - size + len(fixed)
    redundancy, weighted = {}, {}
    for line, (a, b, difference, weight) in kept.items():
        redundancy[line] = 1 - weight * (inverse[a][a] + inverse[b][b] - 2 * inverse[a][b])
        residual = heights[b] - heights[a] - difference
        is_rounding = abs(residual) < 1e-9 * max(redundancy[line], 1e-9)
        weighted[line] = 0 if is_rounding else weight * residual**2
    if not any(weighted.values()) or (freedom < 2 and not is_sigma_given):
        return {None}

    variance = Fraction(1, 10**6) if is_sigma_given else sum(weighted.values()) / freedom

    # Floats can't tell which side of a cutoff a value is on, if it's right at it. They hold a
    # redundancy to about 1e-15, so a standardized residual with a tiny one has just 7 digits.
    lows, highs = {}, {}
    for line, r in redundancy.items():
        if r > 0.99999e-9:
            value, slack = (weighted[line] / (variance * r)) ** 0.5, 1e-10 + 4e-16 / r
            lows[line] = value * (1 - slack) if r > 1.00001e-9 else 0
            highs[line] = value * (1 + slack)

    def qualifies(value, others):
        return (
            value > limit * (1 + 1e-9)
            and value >= max(others.values()) * (1 - 1e-6)
            and (value > NORMAL_LIMIT if is_sigma_given else is_tau_outlier(value, freedom))
        )

    allowed = set()
    for line in highs:
        if qualifies(highs[line], {**lows, line: 0}):
            allowed.add(line)
        if qualifies(lows[line], {**highs, line: 0}):
            return allowed
    return allowed if any(qualifies(low, lows) for low in lows.values()) else allowed | {None}


def check(seed, is_repeated=False):
    rng = random.Random(seed)
    size = rng.randint(2, 10)
    truth = [Fraction(rng.randint(0, 500_000), 1000) for _ in range(size)]
    fixed = {mark: truth[mark] for mark in rng.sample(range(size), rng.randint(1, 2))}
    pairs = [(max(0, mark - rng.randint(1, 2)), mark) for mark in range(1, size)]
    pairs += [rng.sample(range(size), 2) for _ in range(rng.randint(1, 8))]
    if is_repeated:
        pairs += [rng.sample(pair, 2) for pair in pairs for _ in range(rng.choice([0, 1, 1, 2]))]
    rng.shuffle(pairs)
    decades = rng.choice([[0], [-6, -3, 0, 6], [-6, -2, 6], range(-6, 7)])
    observations = {}
    for line, (a, b) in enumerate(pairs, 2):
        miss = rng.choice([0, 0, 0, 0, 1, -2, 10, -10, 20, 1000, -50_000])
        difference = truth[b] - truth[a] + Fraction(miss, 1000)
        observations[line] = (a, b, difference, Fraction(10) ** rng.choice(decades))

    write_csv("benchmarks.csv", "mark,height", [(mark, float(h)) for mark, h in fixed.items()])
    rows = [(a, b, float(d), float(w)) for a, b, d, w in observations.values()]
    write_csv("observations.csv", "from,to,difference,weight", rows)
    is_sigma_given = rng.random() < 0.7
    limit = rng.choice([0, 5, 10]) if is_sigma_given else rng.choice([0, 2])
    options = ["--reject", str(limit)] + (["--sigma", "1"] if is_sigma_given else [])
    runs = [run(options)]
    for blocks in ["ab", "aabc ", " "]:
        write_csv("blocks.csv", "mark,block", [(mark, rng.choice(blocks)) for mark in range(size)])
        runs.append(run(options + ["--blocks", "blocks.csv"]))

    rejected = runs[0].rejections()
    assert all(each.rejections() == rejected for each in runs), (seed, "the divisions disagree")
    kept, trusted = observations, observations
    for line, suspects in rejected:
        assert line in choices(size, fixed, kept, is_sigma_given, limit), (seed, "wrong line", line)
        before, kept = kept, without(kept, [line])
        assert suspects == suspects_of(size, fixed, before, kept), (seed, "wrong suspects", line)
        trusted = without(trusted, suspects + [line])
    assert None in choices(size, fixed, kept, is_sigma_given, limit), (seed, "stopped early")

    heights, _ = solve(size, fixed, list(kept.values()))
    doubtful = set(range(size)) - reached(fixed, trusted)
    if len(fixed) > 1:
        doubtful |= set(fixed) - {end for each in trusted.values() for end in each[:2]}
    for each in runs:
        kept_lines, marks = [int(row[0]) for row in each.rows("Residuals")], each.rows("Heights")
        assert kept_lines == list(kept) and len(marks) == size, seed
        assert {int(row[0]) for row in marks if row[-1] == "DOUBTFUL"} == doubtful, seed
        assert all(abs(float(row[1]) - heights[int(row[0])]) <= 6e-6 for row in marks), seed


# A longer search found these, where divisions disagreed or rounding broke a tie.
HARD_SEEDS = [1494, 1936, 3108, 4885, 5105, 5299, 5522, 14891, 26989]

if __name__ == "__main__":
    # An argument sets the number of networks, for a longer search by hand.
    count = int(sys.argv[1]) if len(sys.argv) > 1 else 600
    for seed in HARD_SEEDS + list(range(count)):
        check(seed)
    for seed in range(count // 6):
        check(seed, is_repeated=True)
