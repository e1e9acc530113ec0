"""What the Python scripts in this folder share. The readers owe nothing to the program's own."""
import collections
import itertools
import os
import pathlib
import struct
import subprocess
import sys

PROGRAM = os.environ["PROGRAM"]
EXAMPLES = pathlib.Path(__file__).resolve().parent.parent / "examples"


def run(*arguments, timeout=120, **options):
    """Runs the built program, which has to succeed. Comparing every pair of triangles would take far
    longer than the timeout."""
    done = subprocess.run([PROGRAM, *arguments], capture_output=True, timeout=timeout, **options)
    assert done.returncode == 0, (arguments, done.returncode, done.stderr)
    return done


def example(script, *arguments):
    """Returns the OBJ file that a script in examples/ prints."""
    return subprocess.check_output([sys.executable, EXAMPLES / script, *arguments])


def write_plates(name, rng, plates, spacing):
    """A plate is a grid of heights. Each is turned or mirrored at random, and has a place of its own."""
    with open(name, "w") as file:
        for n, plate in enumerate(plates):
            rows, width = len(plate), len(plate[0])
            (i, j, k), (a, b, c) = rng.sample(range(3), 3), rng.choices([-1, 1], k=3)
            for x, y in itertools.product(range(rows), range(width)):
                point = (100 * x, 100 * y, plate[x][y])
                file.write(f"v {a * point[i] + spacing * n} {b * point[j]} {c * point[k]}\n")
            for x, y in itertools.product(range(rows - 1), range(width - 1)):
                v = (x - rows) * width + y
                file.write(f"f {v} {v + width} {v + width + 1}\nf {v} {v + width + 1} {v + 1}\n")


def obj_triangles(name):
    """The file may only have vertices and faces."""
    points = [None]
    for line in open(name):
        keyword, *numbers = line.split()
        if keyword == "v":
            points.append(tuple(map(int, numbers)))
        else:
            assert keyword == "f", line
            yield tuple(points[int(number)] for number in numbers)


def stl_records(data):
    """Yields each normal of a binary STL file, with its three corners."""
    for record in struct.iter_unpack("<12fH", data[84:]):
        yield record[0:3], record[3:6], record[6:9], record[9:12]


def stl_triangles(name):
    data = pathlib.Path(name).read_bytes()
    if b"\0" in data:
        return (record[1:] for record in stl_records(data))
    lines = (line.split() for line in data.splitlines())
    points = [tuple(map(int, words[1:])) for words in lines if words[0] == b"vertex"]
    return zip(points[::3], points[1::3], points[2::3])


def standard(a, b, c):
    """Spells a triangle in one way, whichever corner it starts from. It still faces the same way."""
    return min((a, b, c), (b, c, a), (c, a, b))


def tally(triangles):
    return collections.Counter(standard(*triangle) for triangle in triangles)
