#!/usr/bin/env python3
"""Stops the built program as it packs a large file, saves another model over that file, and lets it
go on. It has to pack the old model or the new one, or else refuse."""
import os
import pathlib
import signal
import subprocess
import time

PROGRAM = os.environ["PROGRAM"]
COUNT = 400_000
MODEL, PACKED = pathlib.Path("model"), pathlib.Path("packed")


def text_stl(z):
    facet = b"facet\nouter loop\nvertex 0 0 %d\nvertex 1 0 %d\nvertex 0 1 %d\nendloop\nendfacet\n"
    return b"solid\n" + facet % (z, z, z) * COUNT + b"endsolid\n"


def pack_during(save, delay):
    """Returns what was packed, or None if the run was refused."""
    PACKED.write_bytes(b"FPAK, and precious")
    os.utime(MODEL, (0, 0))  # So the save can't come in the same tick of the clock.
    with subprocess.Popen([PROGRAM, "pack", MODEL, PACKED], stderr=subprocess.PIPE) as run:
        time.sleep(delay)
        os.kill(run.pid, signal.SIGSTOP)
        os.waitid(os.P_PID, run.pid, os.WSTOPPED | os.WEXITED | os.WNOWAIT)
        try:
            save()
        finally:
            os.kill(run.pid, signal.SIGCONT)
        message = run.stderr.read()
    if run.returncode == 0:
        return PACKED.read_bytes()
    assert run.returncode == 2 and b"changed" in message, (run.returncode, message)
    assert PACKED.read_bytes() == b"FPAK, and precious"
    return None


def check(file_at):
    old, new = file_at(1), file_at(2)
    packed_old, packed_new = (
        subprocess.run([PROGRAM, "pack", "-", "-"], input=file, capture_output=True, check=True).stdout
        for file in (old, new)
    )

    def save():
        with open(MODEL, "r+b") as file:
            file.write(new)

    # The delay moves toward the time of the reading, until a save lands in it.
    delay = 0.005
    for _ in range(200):
        MODEL.write_bytes(old)
        packed = pack_during(save, delay)
        if packed is None:
            return
        assert packed in (packed_old, packed_new), "it packed a blend"
        delay *= 1.5 if packed == packed_new else 0.6
    raise AssertionError("no run was refused")


check(text_stl)
