#!/usr/bin/env python3
"""Unpacks a tagged bottle in other axes, and compares each file with the one in its own axes."""
import itertools
import pathlib

from helpers import example, run, stl_records


def unpacked(*options):
    """Returns the OBJ file's lines, and the STL file's normals and corners."""
    run("unpack", *options, "packed", "out.obj")
    run("unpack", *options, "packed", "out.stl")
    records = stl_records(pathlib.Path("out.stl").read_bytes())
    return pathlib.Path("out.obj").read_text().splitlines(), list(records)


def check(axes, *options):
    terms = [(-1 if term[0] == "-" else 1, "xyz".index(term[-1])) for term in axes.split(",")]

    def place(point):
        return tuple(sign * point[source] for sign, source in terms)

    # In a mirror, the cross product of x and y points away from z.
    x, y, z = place((1, 0, 0)), place((0, 1, 0)), place((0, 0, 1))
    is_mirror = tuple(x[i - 2] * y[i - 1] - x[i - 1] * y[i - 2] for i in range(3)) != z

    def expected_line(line):
        keyword, *words = line.split()
        if keyword == "v":
            return "v %d %d %d" % place([int(word) for word in words])
        return f"f {words[0]} {words[2]} {words[1]}" if keyword == "f" and is_mirror else line

    own_lines, own_records = unpacked(*options)
    lines, records = unpacked("--axes", axes, *options)
    assert lines == [expected_line(line) for line in own_lines], axes
    assert len(records) == len(own_records), axes
    for (normal, *corners), (own_normal, a, b, c) in zip(records, own_records):
        assert corners == [place(point) for point in ((a, c, b) if is_mirror else (a, b, c))], axes
        assert all(str(n) == "0.0" for point in corners for n in point if n == 0), axes
        assert all(abs(n - own) < 1e-6 for n, own in zip(normal, place(own_normal))), axes


run("pack", "-", "packed", input=example("bottle.py", "32", "tagged"))
check("x,-z,y")
check("-y,-x,z")

for letters in itertools.permutations("xyz"):
    for signs in itertools.product(["", "-"], repeat=3):
        check(",".join(sign + letter for sign, letter in zip(signs, letters)), "--part", "bead 1", "--material", "gold")
