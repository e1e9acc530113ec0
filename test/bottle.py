#!/usr/bin/env python3
"""Packs a bottle of 1.3 million triangles with the built program, and checks what comes back
with readers of its own. Also checks that it writes just what it did before it was tuned."""
import collections
import hashlib
import os
import pathlib
import random
import struct
import subprocess
import sys

PROGRAM = os.environ["PROGRAM"]
BOTTLE = pathlib.Path(__file__).resolve().parent.parent / "examples" / "bottle.py"


def run(*arguments):
    # Comparing every pair of triangles would take hours.
    return subprocess.run([PROGRAM, *arguments], check=True, stdout=subprocess.PIPE, timeout=120).stdout


def tally(triangles):
    return collections.Counter(min((a, b, c), (b, c, a), (c, a, b)) for a, b, c in triangles)


def obj_triangles(name):
    points = [None]
    for line in open(name):
        keyword, *numbers = line.split()
        if keyword == "v":
            points.append(tuple(map(int, numbers)))
        else:
            yield tuple(points[int(number)] for number in numbers)


def stl_triangles(name):
    for record in struct.iter_unpack("<12fH", pathlib.Path(name).read_bytes()[84:]):
        yield record[3:6], record[6:9], record[9:12]


with open("bottle.obj", "w") as file:
    subprocess.run([sys.executable, BOTTLE, "64"], check=True, stdout=file)
original = tally(obj_triangles("bottle.obj"))

run("pack", "bottle.obj", "packed")
assert os.path.getsize("packed") < 70_000, os.path.getsize("packed")
assert run("report", "packed").startswith(b"1,314,136 triangles in ")

run("unpack", "packed", "out.obj")
assert tally(obj_triangles("out.obj")) == original
run("unpack", "packed", "out.stl")
assert tally(stl_triangles("out.stl")) == original

# The same triangles in another order and another format pack to the same bytes.
stl = pathlib.Path("out.stl").read_bytes()
records = [stl[at:at + 50] for at in range(84, len(stl), 50)]
random.Random(1).shuffle(records)
pathlib.Path("shuffled.stl").write_bytes(stl[:84] + b"".join(records))
assert run("pack", "shuffled.stl", "-") == pathlib.Path("packed").read_bytes()

# These are the very files that the plain version wrote.
written = b"".join(pathlib.Path(name).read_bytes() for name in ["packed", "out.obj", "out.stl"])
assert hashlib.sha256(written).hexdigest().startswith("7d22dc9c379f17ca")
