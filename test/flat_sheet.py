#!/usr/bin/env python3
"""Packs a flat sheet of 18 million triangles, which is over the limit for a small file and needs
very few bytes, and opens it with no option."""
import functools
import os
import pathlib
import subprocess

import helpers

SIDE = 3000
run = functools.partial(helpers.run, timeout=300)


def sheet():
    """Faces count back from the latest vertex, so every row has the same text for them."""
    width = SIDE + 1
    vertices = b"".join(b"v %d Y 0\n" % x for x in range(width))
    faces = b"".join(
        b"f %d %d %d\nf %d %d %d\n" % (a, a + 1, a + width + 1, a, a + width + 1, a + width)
        for a in range(-2 * width, -width - 1)
    )
    return b"".join(vertices.replace(b"Y", b"%d" % y) + (faces if y else b"") for y in range(width))


summary = run("pack", "-", "packed", input=sheet()).stderr
assert run("report", "packed").stdout.startswith(summary)

# That's a byte for each 1,024 triangles, rounded up.
assert summary.startswith(b"18,000,000 triangles in 17,579 bytes: "), summary
assert os.path.getsize("packed") == 17_579

# Only the same triangles would pack to the same bytes.
with subprocess.Popen([helpers.PROGRAM, "unpack", "packed", "-"], stdout=subprocess.PIPE) as unpacking:
    assert run("pack", "-", "-", stdin=unpacking.stdout).stdout == pathlib.Path("packed").read_bytes()
assert unpacking.returncode == 0

# Tags take the place of some of the padding.
assert run("pack", "-", "tagged", input=b"o sheet\n" + sheet()).stderr == summary
assert run("parts", "tagged").stdout == b"18,000,000 triangles: part sheet\n"
