#!/usr/bin/env python3
"""Packs a bottle of 1.3 million triangles with the built program, and checks what comes back
with the readers in helpers.py. Also checks that it writes just what the plain version does."""
import hashlib
import os
import pathlib
import random

from helpers import example, obj_triangles, run, stl_triangles, tally

pathlib.Path("bottle.obj").write_bytes(example("bottle.py", "64"))
original = tally(obj_triangles("bottle.obj"))

run("pack", "bottle.obj", "packed")
assert os.path.getsize("packed") < 70_000, os.path.getsize("packed")
assert run("report", "packed").stdout.startswith(b"1,314,136 triangles in ")

run("unpack", "packed", "out.obj")
assert tally(obj_triangles("out.obj")) == original
run("unpack", "packed", "out.stl")
assert tally(stl_triangles("out.stl")) == original

# The same triangles in another order and another format pack to the same bytes.
stl = pathlib.Path("out.stl").read_bytes()
records = [stl[at:at + 50] for at in range(84, len(stl), 50)]
random.Random(1).shuffle(records)
pathlib.Path("shuffled.stl").write_bytes(stl[:84] + b"".join(records))
assert run("pack", "shuffled.stl", "-").stdout == pathlib.Path("packed").read_bytes()

# These are the very files that the plain version wrote.
written = b"".join(pathlib.Path(name).read_bytes() for name in ["packed", "out.obj", "out.stl"])
assert hashlib.sha256(written).hexdigest().startswith("7d22dc9c379f17ca")
