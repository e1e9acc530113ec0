#!/usr/bin/env python3
"""Checks that the built program writes the same files as the plain version did, for hand-textured
bottles that are deep, shallow and wobbly."""
import hashlib
import pathlib

from helpers import example, run

DIGESTS = {
    "200 200 0": "58fef93934bc68d5",
    "150 12 0": "de7cb4f27557ccc1",
    "100 2000 20": "9106ca4e94a97a0a",
}

for shape, digest in DIGESTS.items():
    pathlib.Path("textured.obj").write_bytes(example("textured.py", *shape.split()))
    run("pack", "textured.obj", "packed")
    run("unpack", "packed", "out.obj")
    run("unpack", "packed", "out.stl")
    files = [pathlib.Path(name).read_bytes() for name in ["packed", "out.obj", "out.stl"]]
    assert hashlib.sha256(b"".join(files)).hexdigest().startswith(digest), shape
    assert run("pack", "out.stl", "-").stdout == files[0], shape
