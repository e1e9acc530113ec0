"""Prints a hand-textured perfume bottle as an OBJ file, in micrometers.

usage: python3 textured.py [COLUMNS [DEPTH [WOBBLE]]]

Each wall is COLUMNS squares wide (48 by default). Its points are raised at random by less than
DEPTH (200), and pushed sideways by up to WOBBLE (0). Ornaments of 200 triangles are set into it,
each one moved, mirrored or quarter-turned.
"""
import random
import sys

COLUMNS, DEPTH, WOBBLE = [int(word) for word in sys.argv[1:]] + [48, 200, 0][len(sys.argv) - 1:]
ROWS, STEP = COLUMNS * 3 // 2, 48_000 // COLUMNS // 2 * 2
HALF_WIDTH = STEP * COLUMNS // 2
SIDE, PLOT = 10, 22  # An ornament is 10 squares wide, and lies somewhere in a plot of 22.

rng = random.Random(1)
ornaments = [[[rng.randrange(DEPTH) for _ in range(SIDE + 1)] for _ in range(SIDE + 1)]
             for _ in range(12)]


def wall():
    """Returns rows of (along, out, up) shifts."""
    shifts = [[(rng.randint(-WOBBLE, WOBBLE), rng.randrange(DEPTH), rng.randint(-WOBBLE, WOBBLE))
               for _ in range(COLUMNS)] for _ in range(ROWS + 1)]
    for top in range(0, ROWS - PLOT + 1, PLOT):
        for left in range(0, COLUMNS - PLOT + 1, PLOT):
            heights = rng.choice(ornaments)
            for _ in range(rng.randrange(4)):
                heights = list(zip(*heights[::-1]))
            if rng.randrange(2):
                heights = heights[::-1]
            # Even places keep the diagonals the same in every copy.
            i, j = (start + 2 * rng.randrange(1, (PLOT - SIDE) // 2) for start in (left, top))
            for row, line in zip(shifts[j:], heights):
                row[i:i + SIDE + 1] = [(0, height, 0) for height in line]
    return shifts


def turned(x, y, quarters):
    for _ in range(quarters):
        x, y = -y, x
    return x, y


walls = [wall() for _ in range(4)]
for j in range(ROWS + 1):
    for side, shifts in enumerate(walls):
        for i, (along, out, up) in enumerate(shifts[j]):
            x, y = turned(i * STEP - HALF_WIDTH + along, -HALF_WIDTH - out, side)
            sys.stdout.write("v %d %d %d\n" % (x, y, j * STEP + up))

# A base, and a shoulder that rises to a point.
AROUND = 4 * COLUMNS
BASE, TIP = AROUND * (ROWS + 1) + 1, AROUND * (ROWS + 1) + 2
sys.stdout.write("v 0 0 %d\nv 0 0 %d\n" % (-STEP, STEP * ROWS + 9000))
for j in range(ROWS):
    for i in range(AROUND):
        a, b = (j * AROUND + k % AROUND + 1 for k in (i, i + 1))
        c, d = b + AROUND, a + AROUND
        halves = [(a, b, c), (a, c, d)] if (i + j) % 2 == 0 else [(a, b, d), (b, c, d)]
        if j == 0:
            halves.append((b, a, BASE))
        if j == ROWS - 1:
            halves.append((d, c, TIP))
        sys.stdout.writelines("f %d %d %d\n" % half for half in halves)
