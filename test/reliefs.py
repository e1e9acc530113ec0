#!/usr/bin/env python3
"""Plants copies of many ornaments that have only a few heights, so that every small neighborhood
recurs all over the model by chance, and checks that the copies aren't stored. Give it seeds as
arguments to try others."""
import itertools
import random
import re
import sys

from helpers import run, write_plates


def relief(rng, side, levels):
    return [[50 * rng.randrange(levels) for _ in range(side + 1)] for _ in range(side + 1)]


def framed(rng, ornament, margin, levels):
    plate = relief(rng, len(ornament) - 1 + 2 * margin, levels)
    for row, heights in zip(plate[margin:], ornament):
        row[margin:margin + len(heights)] = heights
    return plate


def copied_count():
    summary = run("pack", "plates.obj", "packed", text=True).stderr
    return int(re.search(r"([\d,]+) copied", summary)[1].replace(",", ""))


for seed in map(int, sys.argv[1:] or ["1"]):
    rng = random.Random(seed)
    for levels, margin in itertools.product([2, 3], [0, 2]):
        # An ornament has over 256 triangles, so it's copied if it's found.
        side, times = rng.randint(12, 24), rng.randint(2, 3)
        ornaments = [relief(rng, side, levels) for _ in range(100_000 // side**2)]
        plates = [framed(rng, ornament, margin, levels) for ornament in ornaments * times]
        rng.shuffle(plates)
        write_plates("plates.obj", rng, plates, spacing=10_000)
        planted, copied = 2 * side**2 * len(ornaments) * (times - 1), copied_count()
        assert copied >= planted, (seed, levels, margin, f"{copied} of {planted} were copied")
