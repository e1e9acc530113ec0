#!/usr/bin/env python3
"""Packs odd models that are large enough for the code that only runs at scale, and checks what
comes back with readers of its own. Give it seeds as arguments to try others."""
import collections
import os
import pathlib
import random
import struct
import subprocess
import sys


def run(*arguments):
    command = [os.environ["PROGRAM"], *arguments]
    subprocess.run(command, check=True, stdout=subprocess.DEVNULL, timeout=120)


def sheet(side, height):
    points = {(x, y): (100 * x, 100 * y, height()) for x in range(side + 1) for y in range(side + 1)}
    for x in range(side):
        for y in range(side):
            yield points[x, y], points[x + 1, y], points[x + 1, y + 1]
            yield points[x, y], points[x + 1, y + 1], points[x, y + 1]


def placed(rng, triangles, distance):
    axes, signs = rng.sample(range(3), 3), rng.choices([-1, 1], k=3)
    shift, order = rng.randint(-distance, distance), rng.choice([1, -1])
    return [
        tuple(tuple(sign * point[axis] + shift for axis, sign in zip(axes, signs)) for point in corners[::order])
        for corners in triangles
    ]


def flawed(rng, triangles):
    for a, b, c in triangles:
        yield from rng.choices([[(a, b, c)], [], [(a, c, b)], [(a, b, c), (b, c, a), (a, a, b)]], [97, 1, 1, 1])[0]


def models(rng):
    def point(limit):
        return tuple(rng.randint(-limit, limit) for _ in range(3))

    # A patch of 2^15 faces is cut into quarters, and a point past 32 bits is kept apart.
    rough = list(flawed(rng, sheet(135, lambda: rng.getrandbits(10))))
    yield "large copies, near and far", rough + placed(rng, rough, 0) + placed(rng, rough, 10**17)
    yield "nearly flat", list(flawed(rng, sheet(135, lambda: int(rng.random() < 0.02))))
    loose = [(point(10**18 - 1), point(10**18 - 1), point(10**18 - 1)) for _ in range(10_000)]
    yield "loose and wide", loose + placed(rng, loose, 0)
    yield "on one edge", [((0, 0, 0), (1, 0, 0), point(20)) for _ in range(40_000)]
    yield "tangled", [(point(2), point(2), point(2)) for _ in range(40_000)]
    yield "all at one point", [((7, 7, 7),) * 3] * 40_000


def tally(triangles):
    return collections.Counter(min((a, b, c), (b, c, a), (c, a, b)) for a, b, c in triangles)


def triangles_in(name):
    data = pathlib.Path(name).read_bytes()
    if b"\0" in data:
        return [(r[3:6], r[6:9], r[9:12]) for r in struct.iter_unpack("<12fH", data[84:])]
    lines = [line.split() for line in data.splitlines()]
    points = [tuple(map(int, words[1:])) for words in lines if words[0] in (b"v", b"vertex")]
    if name.endswith(".stl"):
        return list(zip(points[::3], points[1::3], points[2::3]))
    return [tuple(points[int(n) - 1] for n in words[1:]) for words in lines if words[0] == b"f"]


for seed in map(int, sys.argv[1:] or ["1"]):
    rng = random.Random(seed)
    for name, triangles in models(rng):
        rng.shuffle(triangles)
        with open("odd.obj", "w") as file:
            for corners in triangles:
                file.writelines(f"v {x} {y} {z}\n" for x, y, z in corners)
                file.write("f -3 -2 -1\n")
        run("pack", "--force-size", rng.choice(["1", "4", "256"]), "odd.obj", "packed")
        run("report", "packed")
        for output in ["out.obj", "out.stl"]:
            run("unpack", "packed", output)
            assert tally(triangles_in(output)) == tally(triangles), (seed, name, output)
        run("pack", "out.stl", "again")
        run("unpack", "again", "out.obj")
        assert tally(triangles_in("out.obj")) == tally(triangles), (seed, name)
