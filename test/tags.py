#!/usr/bin/env python3
"""Packs large models that have tags, and checks what comes back with a reader of its own."""
import collections
import os
import pathlib
import random
import subprocess
import sys

BOTTLE = pathlib.Path(__file__).resolve().parent.parent / "examples" / "bottle.py"
KEYWORDS = [b"o", b"g", b"usemtl"]


def run(given, *arguments):
    command = [os.environ["PROGRAM"], *arguments]
    return subprocess.run(command, input=given, check=True, stdout=subprocess.PIPE, timeout=120).stdout


def faces_in(file):
    points, tags = [None], (b"", b"", b"")
    for line in file.splitlines():
        keyword, _, rest = line.partition(b" ")
        if keyword == b"v":
            points.append(rest)
        elif keyword == b"f":
            a, b, c = (points[int(number)] for number in rest.split())
            yield tags, min((a, b, c), (b, c, a), (c, a, b))
        else:
            tags = tuple(rest if keyword == own else name for own, name in zip(KEYWORDS, tags))


def file_of(faces):
    return b"".join(b"o %s\ng %s\nusemtl %s\nv %s\nv %s\nv %s\nf -3 -2 -1\n" % (tags + corners)
                    for tags, corners in faces)


def check(file):
    """Returns the packed file, and what it would be with no tags."""
    packed = run(file, "pack", "-", "-")
    restored = list(faces_in(run(packed, "unpack", "-", "-")))
    assert collections.Counter(restored) == collections.Counter(faces_in(file))

    counts = sorted(collections.Counter(tags for tags, _ in restored).items())
    listed = [int(line.split()[0].replace(b",", b"")) for line in run(packed, "parts", "-").splitlines()]
    assert listed == [count for _, count in counts]

    parts = sorted({tags[0] for tags, _ in counts})
    files = [run(packed, "unpack", "--part", part, "-", "-") for part in parts]
    assert [face for one in files for face in faces_in(one)] == restored

    bare = run(b"".join(line + b"\n" for line in file.splitlines() if line[:2] in (b"v ", b"f ")), "pack", "-", "-")
    assert run(packed, "report", "-").partition(b":")[2] == run(bare, "report", "-").partition(b":")[2]
    return packed, bare


packed, bare = check(subprocess.check_output([sys.executable, BOTTLE, "32", "tagged"]))
assert len(run(packed, "parts", "-").splitlines()) == 16
assert len(packed) <= 1.1 * len(bare), (len(packed), len(bare))

# Each triangle is there many times, and nearly every face has tags of its own.
rng = random.Random(1)
points = [b"%d %d %d" % (n % 3, n // 3 % 3, n // 9) for n in range(27)]
tangle = [((rng.choice([b"", b"cap", b"caf\xe9"]), b"facet #%d" % rng.randrange(70_000), rng.choice([b"", b"gold"])),
           tuple(rng.choices(points, k=3))) for _ in range(100_000)]
packed, _ = check(file_of(tangle))
rng.shuffle(tangle)
assert run(file_of(tangle), "pack", "-", "-") == packed
