#!/usr/bin/env python3
"""Packs odd models that are large enough for the code that only runs at scale, and checks what
comes back with the readers in helpers.py. Give it seeds as arguments to try others."""
import random
import sys

from helpers import obj_triangles, run, stl_triangles, tally


def sheet(side, height):
    points = {(x, y): (100 * x, 100 * y, height()) for x in range(side + 1) for y in range(side + 1)}
    for x in range(side):
        for y in range(side):
            yield points[x, y], points[x + 1, y], points[x + 1, y + 1]
            yield points[x, y], points[x + 1, y + 1], points[x, y + 1]


def placed(rng, triangles, distance):
    axes, signs = rng.sample(range(3), 3), rng.choices([-1, 1], k=3)
    shift, order = rng.randint(-distance, distance), rng.choice([1, -1])
    return [
        tuple(tuple(sign * point[axis] + shift for axis, sign in zip(axes, signs)) for point in corners[::order])
        for corners in triangles
    ]


def flawed(rng, triangles):
    for a, b, c in triangles:
        yield from rng.choices([[(a, b, c)], [], [(a, c, b)], [(a, b, c), (b, c, a), (a, a, b)]], [97, 1, 1, 1])[0]


def models(rng):
    def point(limit):
        return tuple(rng.randint(-limit, limit) for _ in range(3))

    # A patch of 2^15 faces is cut into quarters, and a point past 32 bits is kept apart.
    rough = list(flawed(rng, sheet(135, lambda: rng.getrandbits(10))))
    yield "large copies, near and far", rough + placed(rng, rough, 0) + placed(rng, rough, 10**17)
    yield "nearly flat", list(flawed(rng, sheet(135, lambda: int(rng.random() < 0.02))))
    loose = [(point(10**18 - 1), point(10**18 - 1), point(10**18 - 1)) for _ in range(10_000)]
    yield "loose and wide", loose + placed(rng, loose, 0)
    yield "on one edge", [((0, 0, 0), (1, 0, 0), point(20)) for _ in range(40_000)]
    yield "tangled", [(point(2), point(2), point(2)) for _ in range(40_000)]
    yield "all at one point", [((7, 7, 7),) * 3] * 40_000


for seed in map(int, sys.argv[1:] or ["1"]):
    rng = random.Random(seed)
    for name, triangles in models(rng):
        rng.shuffle(triangles)
        with open("odd.obj", "w") as file:
            for corners in triangles:
                file.writelines(f"v {x} {y} {z}\n" for x, y, z in corners)
                file.write("f -3 -2 -1\n")
        run("pack", "--force-size", rng.choice(["1", "4", "256"]), "odd.obj", "packed")
        run("report", "packed")
        for output, triangles_in in [("out.obj", obj_triangles), ("out.stl", stl_triangles)]:
            run("unpack", "packed", output)
            assert tally(triangles_in(output)) == tally(triangles), (seed, name, output)
        run("pack", "out.stl", "again")
        run("unpack", "again", "out.obj")
        assert tally(obj_triangles("out.obj")) == tally(triangles), (seed, name)
