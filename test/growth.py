#!/usr/bin/env python3
"""Checks that the built program, $PROGRAM, isn't quadratic where the equations stay sparse.

Each network is timed against a plain chain of as many observations. These are processor times, so
a slow or a busy machine changes both alike.
"""
from program import run, write_csv

SIZE = 100_000

# They take up to 2.5 times as long as the chain. One quadratic step makes that about 40.
MAX_RATIO = 10


def seconds(pairs, block_of):
    marks = dict.fromkeys(mark for pair in pairs for mark in pair)
    write_csv("observations.csv", "from,to,difference,length", [(a, b, 0.5, 1) for a, b in pairs])
    write_csv("benchmarks.csv", "mark,height", [(pairs[-1][-1], 100)])
    write_csv("blocks.csv", "mark,block", [(mark, block_of(mark)) for mark in marks])
    return run(["--blocks", "blocks.csv"]).seconds


def network(neighbors):
    """Each mark a is observed from its neighbors. No two are joined, so none fills in much."""
    return [(other, f"a{at}") for at in range(SIZE) for other in neighbors(at)]


SHAPES = {
    "a hub": lambda at: ["hub", f"b{at}"],
    "two hubs": lambda at: ["hub", "other"],
    "ten hubs": lambda at: [f"hub{at % 10}", f"b{at // 3}"],
    "a tree": lambda at: [f"b{at // 2}", f"b{at + 1}"],
}
DIVISIONS = {
    "one block": lambda mark: "all",
    "one block between junctions": lambda mark: "all" if mark[0] == "a" else "",
    "a block for each mark": lambda mark: mark if mark[0] == "a" else "",
    "junctions alone": lambda mark: "",
}

chain = seconds(network(lambda at: [f"b{at}", f"b{at + 1}"]), DIVISIONS["one block"])
for shape, neighbors in SHAPES.items():
    for division, block_of in DIVISIONS.items():
        ratio = seconds(network(neighbors), block_of) / chain
        print(f"{shape} in {division}: {ratio:.1f} times a chain", flush=True)
        assert ratio <= MAX_RATIO, (shape, division)
