#!/usr/bin/env python3
"""Packs and unpacks a flat sheet whose 250,000 points all have one hash. Each run should take
about a second, where comparing every pair of points would take minutes."""
import fractions

from helpers import run

SIDE = 500


def step(multiplier):
    """Returns a step along an axis, and the step in z that cancels it in point_list.hash."""
    near = fractions.Fraction(multiplier, 2**64).limit_denominator(2**32)
    return near.denominator, near.numerator * 2**64 - near.denominator * multiplier


(dx, x_rise), (dy, y_rise) = step(0x9E3779B97F4A7C15), step(0xC2B2AE3D27D4EB4F)
vertices = [f"v {i * dx} {j * dy} {i * x_rise + j * y_rise}\n" for i in range(SIDE) for j in range(SIDE)]
with open("sheet.obj", "w") as file:
    file.writelines(vertices)
    for i in range(SIDE - 1):
        for a in range(i * SIDE + 1, (i + 1) * SIDE):
            file.write(f"f {a} {a + SIDE} {a + SIDE + 1}\nf {a} {a + SIDE + 1} {a + 1}\n")

run("pack", "sheet.obj", "packed", timeout=30)
run("unpack", "packed", "out.obj", timeout=30)
assert sorted(line for line in open("out.obj") if line.startswith("v")) == sorted(vertices)
