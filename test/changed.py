#!/usr/bin/env python3
"""Stops the built program as it packs a large file, saves another model over that file, and lets it
go on. It has to pack the old model or the new one, or else refuse, in every format and however the
file is named."""
import os
import pathlib
import signal
import struct
import subprocess
import time

from helpers import PROGRAM, run

COUNT = 200_000
MODEL, PACKED = pathlib.Path("model"), pathlib.Path("packed")


def obj(z):
    return b"v 0 0 %d\nv 1 0 %d\nv 0 1 %d\nf -3 -2 -1\n" % (z, z, z) * COUNT


def binary_stl(z):
    record = struct.pack("<12fH", 0, 0, 1, 0, 0, z, 1, 0, z, 0, 1, z, 0)
    return bytes(80) + struct.pack("<I", COUNT) + record * COUNT


def text_stl(z):
    facet = b"facet\nouter loop\nvertex 0 0 %d\nvertex 1 0 %d\nvertex 0 1 %d\nendloop\nendfacet\n"
    return b"solid\n" + facet % (z, z, z) * COUNT + b"endsolid\n"


def pack_during(save, delay, operand, mode):
    """Returns what was packed, or None if the run was refused."""
    PACKED.write_bytes(b"FPAK, and precious")
    os.utime(MODEL, (0, 0))  # So the save can't come in the same tick of the clock.
    command = [PROGRAM, "pack", operand, PACKED]
    with open(MODEL, mode) as stdin, subprocess.Popen(command, stdin=stdin, stderr=subprocess.PIPE) as packing:
        time.sleep(delay)
        os.kill(packing.pid, signal.SIGSTOP)
        os.waitid(os.P_PID, packing.pid, os.WSTOPPED | os.WEXITED | os.WNOWAIT)
        try:
            save()
        finally:
            os.kill(packing.pid, signal.SIGCONT)
        message = packing.stderr.read()
    if packing.returncode == 0:
        return PACKED.read_bytes()
    assert packing.returncode == 2 and b"changed" in message, (packing.returncode, message)
    assert PACKED.read_bytes() == b"FPAK, and precious"
    return None


def check(old, new, packed_old, packed_new, operand, mode):
    def save():
        with open(MODEL, "r+b") as file:
            file.write(new)

    # The delay moves toward the time of the reading, until a save lands in it.
    delay = 0.005
    for _ in range(200):
        MODEL.write_bytes(old)
        packed = pack_during(save, delay, operand, mode)
        if packed is None:
            return
        assert packed in (packed_old, packed_new), "it packed a blend"
        delay *= 1.5 if packed == packed_new else 0.6
    raise AssertionError("no run was refused")


for file_at in [obj, text_stl, binary_stl]:
    files = [file_at(1), file_at(2)]
    packed = [run("pack", "-", "-", input=file).stdout for file in files]

    # Standard input that's open for writing too is read as a stream.
    for operand, mode in [(MODEL, "rb"), ("/dev/stdin", "rb"), ("-", "rb"), ("-", "r+b")]:
        print(file_at.__name__, operand, mode, flush=True)
        check(*files, *packed, operand, mode)
