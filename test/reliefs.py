#!/usr/bin/env python3
"""Plants copies of many ornaments that have only a few heights, so that every small neighborhood
recurs all over the model by chance, and checks that the copies aren't stored. Give it seeds as
arguments to try others."""
import itertools
import os
import random
import re
import subprocess
import sys


def relief(rng, side, levels):
    return [[50 * rng.randrange(levels) for _ in range(side + 1)] for _ in range(side + 1)]


def framed(rng, ornament, margin, levels):
    plate = relief(rng, len(ornament) - 1 + 2 * margin, levels)
    for row, heights in zip(plate[margin:], ornament):
        row[margin:margin + len(heights)] = heights
    return plate


def write(rng, plates):
    """Each plate is turned or mirrored at random, and has a place of its own."""
    with open("plates.obj", "w") as file:
        for n, plate in enumerate(plates):
            size = len(plate)
            (i, j, k), (a, b, c) = rng.sample(range(3), 3), rng.choices([-1, 1], k=3)
            for x, y in itertools.product(range(size), repeat=2):
                point = (100 * x, 100 * y, plate[x][y])
                file.write(f"v {a * point[i] + 10_000 * n} {b * point[j]} {c * point[k]}\n")
            for x, y in itertools.product(range(size - 1), repeat=2):
                v = (n * size + x) * size + y + 1
                file.write(f"f {v} {v + size} {v + size + 1}\nf {v} {v + size + 1} {v + 1}\n")


def copied_count():
    command = [os.environ["PROGRAM"], "pack", "plates.obj", "packed"]
    summary = subprocess.run(command, check=True, stderr=subprocess.PIPE, text=True, timeout=120).stderr
    return int(re.search(r"([\d,]+) copied", summary)[1].replace(",", ""))


for seed in map(int, sys.argv[1:] or ["1"]):
    rng = random.Random(seed)
    for levels, margin in itertools.product([2, 3], [0, 2]):
        # An ornament has over 256 triangles, so it's copied if it's found.
        side, times = rng.randint(12, 24), rng.randint(2, 3)
        ornaments = [relief(rng, side, levels) for _ in range(100_000 // side**2)]
        plates = [framed(rng, ornament, margin, levels) for ornament in ornaments * times]
        rng.shuffle(plates)
        write(rng, plates)
        planted, copied = 2 * side**2 * len(ornaments) * (times - 1), copied_count()
        assert copied >= planted, (seed, levels, margin, f"{copied} of {planted} were copied")
