#!/usr/bin/env python3
"""Packs large models that have tags, and checks what comes back with a reader of its own."""
import collections
import random

from helpers import example, run, standard

KEYWORDS = [b"o", b"g", b"usemtl"]


def faces_in(file):
    points, tags = [None], (b"", b"", b"")
    for line in file.splitlines():
        keyword, _, rest = line.partition(b" ")
        if keyword == b"v":
            points.append(rest)
        elif keyword == b"f":
            yield tags, standard(*(points[int(number)] for number in rest.split()))
        else:
            tags = tuple(rest if keyword == own else name for own, name in zip(KEYWORDS, tags))


def file_of(faces):
    return b"".join(b"o %s\ng %s\nusemtl %s\nv %s\nv %s\nv %s\nf -3 -2 -1\n" % (tags + corners)
                    for tags, corners in faces)


def check(file):
    """Returns the packed file, and what it would be with no tags."""
    packed = run("pack", "-", "-", input=file).stdout
    restored = list(faces_in(run("unpack", "-", "-", input=packed).stdout))
    assert collections.Counter(restored) == collections.Counter(faces_in(file))

    counts = sorted(collections.Counter(tags for tags, _ in restored).items())
    lines = run("parts", "-", input=packed).stdout.splitlines()
    listed = [int(line.split()[0].replace(b",", b"")) for line in lines]
    assert listed == [count for _, count in counts]

    parts = sorted({tags[0] for tags, _ in counts})
    files = [run("unpack", "--part", part, "-", "-", input=packed).stdout for part in parts]
    assert [face for one in files for face in faces_in(one)] == restored

    untagged = b"".join(line + b"\n" for line in file.splitlines() if line[:2] in (b"v ", b"f "))
    bare = run("pack", "-", "-", input=untagged).stdout
    report, bare_report = (run("report", "-", input=one).stdout for one in (packed, bare))
    assert report.partition(b":")[2] == bare_report.partition(b":")[2]
    return packed, bare


packed, bare = check(example("bottle.py", "32", "tagged"))
assert len(run("parts", "-", input=packed).stdout.splitlines()) == 16
assert len(packed) <= 1.1 * len(bare), (len(packed), len(bare))

# Each triangle is there many times, and nearly every face has tags of its own.
rng = random.Random(1)
points = [b"%d %d %d" % (n % 3, n // 3 % 3, n // 9) for n in range(27)]
tangle = [((rng.choice([b"", b"cap", b"caf\xe9"]), b"facet #%d" % rng.randrange(70_000), rng.choice([b"", b"gold"])),
           tuple(rng.choices(points, k=3))) for _ in range(100_000)]
packed, _ = check(file_of(tangle))
rng.shuffle(tangle)
assert run("pack", "-", "-", input=file_of(tangle)).stdout == packed
