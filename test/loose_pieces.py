#!/usr/bin/env python3
"""Packs several sets of loose pieces that resemble one another, at real size, and checks that one
repeat lists all the copies of each."""
import itertools
import os
import random
import re
import subprocess

rng = random.Random(1)


def run(*arguments):
    # Comparing every pair of the strips would take far longer.
    command = [os.environ["PROGRAM"], *arguments]
    return subprocess.run(command, check=True, capture_output=True, text=True, timeout=60).stdout


def write(plates):
    """Each plate is turned or mirrored at random, and has a place of its own."""
    with open("plates.obj", "w") as file:
        for n, plate in enumerate(plates):
            rows, width = len(plate), len(plate[0])
            (i, j, k), (a, b, c) = rng.sample(range(3), 3), rng.choices([-1, 1], k=3)
            for x, y in itertools.product(range(rows), range(width)):
                point = (100 * x, 100 * y, plate[x][y])
                file.write(f"v {a * point[i] + 50_000 * n} {b * point[j]} {c * point[k]}\n")
            for x, y in itertools.product(range(rows - 1), range(width - 1)):
                v = (x - rows) * width + y
                file.write(f"f {v} {v + width} {v + width + 1}\nf {v} {v + width + 1} {v + 1}\n")


def check(plates, sets):
    """No two of the plates may be copies. They're all of one size."""
    size = 2 * (len(plates[0]) - 1) * (len(plates[0][0]) - 1)
    write(rng.sample(plates * sets, len(plates) * sets))
    for forced_size in ["4", "256"]:
        run("pack", "--force-size", forced_size, "plates.obj", "packed")
        report = run("report", "packed")
        whole = re.findall(rf"(\d+) cop\w+ of the {size:,} triangles", report)
        assert whole == [str(sets - 1)] * len(plates), f"{len(whole)} repeats for {len(plates)} pieces"
        assert int(re.search(r"([\d,]+) stored", report)[1].replace(",", "")) <= size * len(plates)


def tile():
    blocks = [[50 * rng.randrange(2) for _ in range(6)] for _ in range(6)]
    return [[blocks[x // 6][y // 6] for y in range(36)] for x in range(36)]


def strip(ridges):
    """The tall end keeps one strip from being another's mirror image."""
    return [[70, 70]] + [[50 * (x in ridges)] * 2 for x in range(17)]


check([tile() for _ in range(200)], sets=4)
check([strip(ridges) for ridges in itertools.combinations(range(17), 8)], sets=2)

# A piece of 2^16 triangles is hashed on all cores.
check([[[rng.randrange(1000) for _ in range(190)] for _ in range(190)] for _ in range(2)], sets=3)
