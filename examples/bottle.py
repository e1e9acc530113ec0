"""Prints a sample perfume bottle as an OBJ file, in micrometers.

usage: python3 bottle.py [CELLS [tagged]]

Each wall is CELLS cut diamonds wide (12 by default), and the front has a hand-engraved label.
With "tagged", the glass, the stopper and each of 14 beads is a part, with a material.
"""
import math
import random
import sys

CELLS = int(sys.argv[1]) if len(sys.argv) > 1 else 12
STEP = 48_000 // (4 * CELLS)  # A diamond is four steps wide.
COLUMNS, ROWS = 4 * CELLS, 6 * CELLS
HALF_WIDTH, HEIGHT = STEP * COLUMNS // 2, STEP * ROWS

rng = random.Random(1)
triangles = []
parts = []  # Each has its first triangle, its name and its material.


def turned(point, quarters):
    x, y, z = point
    for _ in range(quarters):
        x, y = -y, x
    return x, y, z


def add_grid(rows):
    """Joins rows of points with triangles, alternating the diagonals like a checkerboard."""
    for j, (low, high) in enumerate(zip(rows, rows[1:])):
        for i in range(len(low) - 1):
            a, b, c, d = low[i], low[i + 1], high[i + 1], high[i]
            halves = [(a, b, c), (a, c, d)] if (i + j) % 2 == 0 else [(a, b, d), (b, c, d)]
            triangles.extend(half for half in halves if len(set(half)) == 3)


def relief(side, i, j):
    if side == 0 and COLUMNS // 4 < i < COLUMNS * 3 // 4 and ROWS // 3 < j < ROWS // 2:
        return rng.randrange(STEP // 8 + 2)
    return STEP * min(i % 4, -i % 4, j % 4, -j % 4) ** 2 // 3


def ring(radius, z, roundness):
    """A loop of points that's a square if roundness is 0, and a circle if it's 1."""
    quarter = []
    for i in range(COLUMNS):
        along = (2 * i - COLUMNS) / COLUMNS
        scale = radius * (1 - roundness + roundness / math.hypot(along, 1))
        quarter.append((round(along * scale), -round(scale), round(z)))
    points = [turned(point, side) for side in range(4) for point in quarter]
    return points + points[:1]


parts.append((0, "glass", "crystal"))
for side in range(4):
    add_grid([[turned((i * STEP - HALF_WIDTH, -HALF_WIDTH - relief(side, i, j), j * STEP), side)
               for i in range(COLUMNS + 1)] for j in range(ROWS + 1)])

# The base, and then the shoulder, the neck and a round stopper.
add_grid([ring(0, 0, 0), ring(HALF_WIDTH, 0, 0)])
slices = [k / (2 * CELLS) for k in range(2 * CELLS + 1)]
add_grid([ring(HALF_WIDTH - (HALF_WIDTH - 7000) * t, HEIGHT + 9000 * math.sin(t * math.pi / 2), t)
          for t in slices]
         + [ring(12_000 * math.sin(2.5 * (1 - t)), HEIGHT + 26_000 + 12_000 * math.cos(2.5 * (1 - t)), 1)
            for t in slices])
stopper = next(n for n, corners in enumerate(triangles) if corners[2][2] > HEIGHT + 9000)
parts.append((stopper, "stopper", "brass"))

# Loose beads around the neck.
for k in range(14):
    parts.append((len(triangles), f"bead {k + 1}", ["gold", "ruby"][k % 2]))
    x, y = (round(8500 * f(k * math.tau / 14)) for f in (math.cos, math.sin))
    add_grid([[(x + round(1800 * math.sin(j * math.pi / 6) * math.cos(i * math.tau / 10)),
                y + round(1800 * math.sin(j * math.pi / 6) * math.sin(i * math.tau / 10)),
                HEIGHT + 12_000 - round(1800 * math.cos(j * math.pi / 6)))
               for i in range(11)] for j in range(7)])

ids = {}
faces = [[ids.setdefault(point, len(ids) + 1) for point in triangle] for triangle in triangles]
sys.stdout.writelines("v %d %d %d\n" % point for point in ids)
tags = {n: f"o {name}\nusemtl {material}\n" for n, name, material in parts if "tagged" in sys.argv}
sys.stdout.writelines(tags.get(n, "") + "f %d %d %d\n" % tuple(face) for n, face in enumerate(faces))
