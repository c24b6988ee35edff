#!/usr/bin/env python3
"""Checks that the built program, $PROGRAM, isn't quadratic where the equations stay sparse.

Each network is timed against a plain chain of as many observations. These are processor times, so
a slow or a busy machine changes both alike.
"""
import os
import resource
import subprocess

SIZE = 100_000

# They take up to twice as long as the chain, and a quadratic step makes that over 20 times.
MAX_RATIO = 8


def seconds(pairs, block_of):
    marks = dict.fromkeys(mark for pair in pairs for mark in pair)
    for path, rows in [
        ("lines.csv", ["from,to,difference,length"] + [f"{a},{b},0.5,1" for a, b in pairs]),
        ("fixed.csv", ["mark,height", f"{pairs[-1][-1]},100"]),
        ("blocks.csv", ["mark,block"] + [f"{mark},{block_of(mark)}" for mark in marks]),
    ]:
        with open(path, "w") as file:
            file.write("\n".join(rows))

    before = resource.getrusage(resource.RUSAGE_CHILDREN).ru_utime
    command = [os.environ["PROGRAM"], "lines.csv", "fixed.csv", "--blocks", "blocks.csv"]
    subprocess.run(command, capture_output=True, check=True)
    return resource.getrusage(resource.RUSAGE_CHILDREN).ru_utime - before


def check(title, pairs, block_of):
    ratio = seconds(pairs, block_of) / chain
    print(f"{title}: {ratio:.1f} times a chain", flush=True)
    assert ratio <= MAX_RATIO, title


chain = seconds([(f"a{at}", f"a{at + 1}") for at in range(2 * SIZE)], lambda mark: "all")

# A line runs from the hub through each mark a to a mark b.
spokes = [pair for at in range(SIZE) for pair in [("hub", f"a{at}"), (f"a{at}", f"b{at}")]]
check("lines from a hub to junctions", spokes, lambda mark: "all" if mark[0] == "a" else "")
