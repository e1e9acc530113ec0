# facetpack

A lossless compressor for triangle models with integer coordinates, such as a perfume bottle that's covered in facets. It finds patches that have been moved, mirrored or quarter-turned, stores each once, and codes the other triangles by coordinate differences. You get back exactly the same triangles, facing the same ways, though in another order.

## Running it

    stet build && cp tmp/main facetpack
    python3 examples/bottle.py > bottle.obj        # a sample model of 1.4 MB
    ./facetpack pack bottle.obj bottle.fpak
    ./facetpack unpack bottle.fpak restored.obj    # or restored.stl
    ./facetpack report bottle.fpak

The report lists the repeats, those that make the most triangles first. Each line says where a copy has the patch's point (x, y, z). A patch can include copies of smaller ones.

    47,864 triangles in 6,021 bytes: 3,049 stored, and 44,815 copied by 62 repeats

    Repeat 1: 1 copy of the 20,208 triangles between (-25333, -25333, 0) and (22000, 25333, 110000)
      turned to (-x, -y, z)
    ...
    Repeat 6: 13 copies of the 100 triangles between (-10300, -1712, 82200) and (-6700, 1712, 85800)
      moved to (x + 842, y - 3688, z)
    ...

- A model is an OBJ or STL file of triangles, whose coordinates are whole numbers of up to 18 digits. `12.000` is fine, but `12.5` is refused. Only the triangles are kept.
- A match of under 256 triangles is left out if it seems to cost more than it saves. To see smaller ones, pack with `--force-size 4`, say.
- `-` stands for standard input or output.
- The exit code is 1 for a malformed or damaged input, 2 for a bad command line or a file that can't be read, and 3 if the output can't be written.

| Sample bottle | OBJ | xz | facetpack | Packing | Unpacking |
|-|-:|-:|-:|-:|-:|
| 48 thousand triangles | 1.4 MB | 113 KB | 6 KB | under 0.1 s | under 0.1 s |
| 1.3 million | 43 MB | 2.7 MB | 66 KB | 1.4 s, 150 MB | 0.3 s |
| 20 million | 714 MB | | 709 KB | 23 s, 2 GB | 3 s |

## How it works
1. `surface` sorts the triangles and links those that share an edge.
2. `fingerprints` hashes each triangle's neighborhood, ignoring position, mirroring and quarter turns, and groups equal hashes by sorting.
3. `search` tries each triangle against at most three others of its group, rarest group first. `growth` spreads each exact match across shared edges, and the largest is peeled off the model. It's greedy, so it may not find the best possible set of repeats.
4. `differences` and `repeats` write what's left and the copies, through a range coder. The file's layout is in src/archive.stet.

## How sure it is
**Checked on every run of `pack`.** The packed bytes are unpacked and compared with the model that was read, and a difference stops the program before anything is saved. It's proved that packing can't skip this check, and that it passes only if the two models' triangles pair off one to one, with the same coordinates and the same facing.

**Proved.** Each placement keeps distances. The rule for the order of a copy's corners keeps its front on the same side as its patch's, unless it's marked as inside out.

**Only tested.**
- That the check always passes, including on repeated, overlapping and zero-area triangles.
- Reading and writing OBJ and STL, which are outside the check.
- Which repeats are found, that the work stays linear, and the report.
- That a damaged file is refused, which relies on a CRC-32, and that a forged one doesn't crash the reader.
- That a failed run, a kill or a power cut leaves the old output or the new one, and never a part.
