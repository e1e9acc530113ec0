#!/usr/bin/env python3
"""Packs several sets of loose pieces that resemble one another, at real size, and checks that one
repeat lists all the copies of each."""
import itertools
import random
import re

from helpers import run, write_plates

rng = random.Random(1)


def check(plates, sets):
    """No two of the plates may be copies. They're all of one size."""
    size = 2 * (len(plates[0]) - 1) * (len(plates[0][0]) - 1)
    write_plates("plates.obj", rng, rng.sample(plates * sets, len(plates) * sets), spacing=50_000)
    for forced_size in ["4", "256"]:
        # Comparing every pair of the strips would take far longer.
        run("pack", "--force-size", forced_size, "plates.obj", "packed", timeout=60)
        report = run("report", "packed", text=True, timeout=60).stdout
        whole = re.findall(rf"(\d+) cop\w+ of the {size:,} triangles", report)
        assert whole == [str(sets - 1)] * len(plates), f"{len(whole)} repeats for {len(plates)} pieces"
        assert int(re.search(r"([\d,]+) stored", report)[1].replace(",", "")) <= size * len(plates)


def tile():
    blocks = [[50 * rng.randrange(2) for _ in range(6)] for _ in range(6)]
    return [[blocks[x // 6][y // 6] for y in range(36)] for x in range(36)]


def strip(ridges):
    """The tall end keeps one strip from being another's mirror image."""
    return [[70, 70]] + [[50 * (x in ridges)] * 2 for x in range(17)]


check([tile() for _ in range(200)], sets=4)
check([strip(ridges) for ridges in itertools.combinations(range(17), 8)], sets=2)

# A piece of 2^16 triangles is hashed on all cores.
check([[[rng.randrange(1000) for _ in range(190)] for _ in range(190)] for _ in range(2)], sets=3)
