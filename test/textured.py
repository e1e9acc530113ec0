#!/usr/bin/env python3
"""Checks that the built program writes the same files as the plain version did, for hand-textured
bottles that are deep, shallow and wobbly."""
import hashlib
import os
import pathlib
import subprocess
import sys

TEXTURED = pathlib.Path(__file__).resolve().parent.parent / "examples" / "textured.py"
DIGESTS = {
    "200 200 0": "58fef93934bc68d5",
    "150 12 0": "de7cb4f27557ccc1",
    "100 2000 20": "9106ca4e94a97a0a",
}


def run(*arguments):
    command = [os.environ["PROGRAM"], *arguments]
    return subprocess.run(command, check=True, stdout=subprocess.PIPE, timeout=120).stdout


for shape, digest in DIGESTS.items():
    with open("textured.obj", "w") as file:
        subprocess.run([sys.executable, TEXTURED, *shape.split()], check=True, stdout=file)
    run("pack", "textured.obj", "packed")
    run("unpack", "packed", "out.obj")
    run("unpack", "packed", "out.stl")
    files = [pathlib.Path(name).read_bytes() for name in ["packed", "out.obj", "out.stl"]]
    assert hashlib.sha256(b"".join(files)).hexdigest().startswith(digest), shape
    assert run("pack", "out.stl", "-") == files[0], shape
