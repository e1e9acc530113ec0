# facetpack

facetpack makes a 3D model much smaller without losing any of its triangles. It's meant for designs that repeat themselves, such as a perfume bottle that's covered in facets and ornaments. It finds the patches that have been moved, mirrored or quarter-turned, stores each of them once, and can list the repeats that it found.

It reads OBJ and STL files of triangles whose coordinates are whole numbers. When you unpack a model, you get back exactly the same triangles, facing the same ways and with the same parts, groups and materials, though in another order. Colors, textures, smoothing and normals aren't kept.

## Packing and unpacking
First build the program in this folder, with `stet build && cp tmp/main facetpack`. Then these commands make a sample bottle of 1.4 MB, and pack it.

    $ python3 examples/bottle.py > bottle.obj
    $ ./facetpack pack bottle.obj bottle.fpak
    47,864 triangles in 5,713 bytes: 3,019 stored, and 44,845 copied by 60 repeats

The summary says that the packed file has 5,713 bytes. Only 3,019 of the triangles had to be stored, and the rest are recorded as copies.

To get the model back, unpack it. You get an STL file if the name ends in .stl, and otherwise an OBJ file.

    $ ./facetpack unpack bottle.fpak restored.obj
    $ ./facetpack unpack bottle.fpak restored.stl

In any command, `-` in place of a file stands for standard input or output, and `--help` lists the options.

## Reading the report
The report gives the summary again, and then lists the repeats, beginning with those that make the most triangles. This shows the first and the start of the sixth.

    $ ./facetpack report bottle.fpak > report.txt
    $ grep -A 1 'Repeat 1:' report.txt
    Repeat 1: 1 copy of the 20,208 triangles between (-25333, -25333, 0) and (22000, 25333, 110000)
      turned to (-x, -y, z)
    $ grep -A 2 'Repeat 6:' report.txt
    Repeat 6: 13 copies of the 100 triangles between (-10300, -1712, 82200) and (-6700, 1712, 85800)
      moved to (x + 842, y - 3688, z)
      moved to (x + 842, y + 3688, z)

A repeat is one patch and its copies. The two points are opposite corners of the box around the patch, so that you can find it in your design. Each line below them is one copy, and says where that copy has the patch's point (x, y, z). So in the first repeat, two fifths of the bottle is another two fifths, given a half turn. The sixth is a bead, which has 13 copies. A patch can include copies of smaller patches.

## Parts, groups and materials
Each triangle keeps three tags: its part, its group and its material. They are the names on the latest `o`, `g` and `usemtl` lines above it in the OBJ file. `parts` lists each combination of tags, and `unpack` can write just the triangles that have the tags you ask for.

    $ python3 examples/bottle.py 12 tagged > tagged.obj
    $ ./facetpack pack tagged.obj tagged.fpak
    47,864 triangles in 5,861 bytes: 3,019 stored, and 44,845 copied by 60 repeats
    $ ./facetpack parts tagged.fpak | grep 'bead 1,'
    100 triangles: part bead 1, material gold
    $ ./facetpack unpack --part stopper tagged.fpak stopper.obj

`unpack` takes `--part`, `--group` and `--material`. It then writes only the triangles that have all of those names, and the vertices that they use. Tags never change which repeats are found, so a gold gem can be a copy of a ruby one.

## Other axes
`unpack --axes A,B,C` says where each point (x, y, z) is written, as the report's formulas do. This example takes a model with y up to one with z up, so (1, 2, 3) is written as (1, -3, 2).

    $ ./facetpack unpack --axes x,-z,y bottle.fpak upright.obj

Each term is `x`, `y` or `z`, with or without a minus. Each letter comes once, and there are no blanks. The `v` lines and the triangles are in the same order as without the option, under the same tags.

Half of all axes, such as `x,z,y` and `-x,y,z`, give a mirror image, in which lettering reads backward. Each triangle's last two corners then change places, so that it still faces outward.

## Size and speed
These are the sizes of some sample bottles, with the time and memory that they take.

| Sample bottle | Triangles | OBJ | Packed | Packing | Unpacking |
|-|-:|-:|-:|-:|-:|
| `bottle.py` | 48 thousand | 1.4 MB | 6 KB | 0.01 s, 13 MB | 0.01 s, 8 MB |
| `bottle.py 64` | 1.3 million | 43 MB | 63 KB | 0.2 s, 120 MB | 0.06 s, 60 MB |
| `bottle.py 128` | 5.2 million | 182 MB | 195 KB | 0.6 s, 450 MB | 0.2 s, 230 MB |
| `bottle.py 128 tagged` | 5.2 million | 182 MB | 195 KB | 0.6 s, 450 MB | 0.2 s, 250 MB |
| `bottle.py 256` | 21 million | 751 MB | 717 KB | 2.8 s, 1.6 GB | 0.6 s, 760 MB |
| `textured.py 500` | 3 million | 102 MB | 2.2 MB | 0.5 s, 290 MB | 0.25 s, 120 MB |

The scripts are in examples/, and the times are for four cores. xz makes 113 KB of the first bottle, and 2.7 MB of the second. A file whose faces are in random order packs several times slower.

A few large parts cost almost nothing: the tagged bottle in the table is 188 bytes larger. Thousands of thin strips, or tags that change from face to face, can take more room than the triangles. With a part for each of its triangles, that bottle takes 6.8 MB, and 8 s to pack.

## What's proved, and what's only tested
The program is written in Stet, whose compiler can prove that a rule holds for every input. A rule that's only tested has held for the inputs that were tried. `stet prove --thorough` checks the proofs, and `stet test --thorough --scripts` runs the tests.

### Checked on every run of `pack`
Before it saves anything, `pack` unpacks its own bytes, and stops unless these rules hold. It's proved that this check can't be skipped, that it sees what `unpack` would, and that it never passes a wrong model.
- The triangles that were read come back one for one, with the same coordinates and the same facing.
- Each has the latest part, group and material that were read above it. Each `mtllib` name comes back once, in order.
- The file is within the limit that `unpack`, `report` and `parts` have with no option.

The check starts from the model that was read, so it can't tell if the input was cut short, or was changed during the run.

### Proved
- `pack` never saves a model that has no triangles.
- `unpack` picks each triangle that matches `--part`, `--group` and `--material` exactly once, with its tags, and picks no other. Each triangle is in just one part, so the parts in turn give each once.
- With none of those three options, STL output keeps the triangles in the order in which they were decoded. So does OBJ output, if the packed file gives one set of tags for the whole model.
- With `--axes`, each corner goes exactly where the axes put it, and a triangle that faced outward still does, even in a mirror image.
- A copy has its patch's shape and size. It faces outward if its patch does, unless it's marked as inside out.
- Merging the points that are in one place moves no corner, and no triangle ever refers to a point that isn't there.
- A text STL file that's accepted gives just its vertices, in order. An OBJ file of up to 256 KB gives just its vertices, its faces and the names on its `o`, `g` and `usemtl` lines. Either is refused if a vertex or a face follows other words on a line, before any `#`. Larger OBJ files are only tested, and so is recognizing a number and working out its value.
- STL is only written as binary if that rounds no coordinate, and each triangle's corners are then in order.
- No packed file, however it was damaged or forged, crashes the program while it's being decoded. That leaves out running out of memory or time, and all that comes after decoding: picking triangles, changing axes, and making the output, the report or the list of parts.
- Padding makes a file large enough to open with no option. Only a file that was too small grows, and just to one byte for each 1,024 triangles, rounded up. That padding starts from the model's true count, and that the summary gives the padded size, is only tested.
- A run that refuses its input or its command line writes no file. Every command checks that its output isn't its input before it writes, and `pack` and `unpack` check that it's a file that they may replace. That these checks are right is only tested.

These proofs stop short of the command line and the output file. So it's only tested that the options and their values are understood, and that the file ends up holding what was packed or picked.

### Only tested
Some tests compare the program with the plain version, which is a slow and simple model of it in src/plain/.
- Packing finishes without a crash, and so its check always passes. The tests include repeated, overlapping and zero-area triangles, at real size too.
- Valid files are accepted, their format is told correctly, and what's read is passed on unchanged to be packed.
- `mtllib` lines are read correctly, a name that's too long is refused, and so is a vertex or a face that follows a `#` in a name.
- `unpack` writes the vertices, and any triangles that it picks out or sorts, in the right order. It leaves out unused vertices, and gives an STL file the right normals.
- A large OBJ file is read correctly in pieces, and so are the coordinates of binary STL. OBJ, with its lines of tags, and text STL are written correctly. These steps are outside the check, so they're compared with the plain version, with the readers of whole files, and with readers in Python.
- The program writes the same files as the plain version, byte for byte, in any axes, and `--axes x,y,z` changes no byte.
- Tags don't change what's stored and what's copied. The same tagged triangles pack to the same bytes in any order, and a model without tags packs as it did in earlier versions.
- Copies of a loose piece are stored once, and listed in one repeat. The tests compare the packed file with what trying every pair of pieces finds.
- Other repeats are found, and the work grows in step with the model's size, even if a file picks its hashes to collide.
- The report and the list of parts are right.
- A damaged file is refused, which relies on a CRC-32. One that asks for too many triangles is refused before they're made.
- `pack` gives its warnings, and a repeated option is refused.
- A model that changes while it's read is refused, and no cut in an OBJ file gives a triangle that it didn't have.
- The output never goes to the input's file, by any name, link or redirection. `pack` never replaces a model, and `unpack` never replaces a packed file.
- A failed read or write, a kill or a power cut leaves the old output or the new one, and never a part. That includes inputs and outputs of several pieces.

## The fine print

### What's kept
- A coordinate has to be a whole number of up to 18 digits. `12.000` is fine, but `12.5` is refused.
- Only the triangles, their tags and the `mtllib` names are kept. The `mtllib` files themselves are never opened, so send them along.
- `pack` warns if it drops an OBJ file's normals, colors or the like. `s off` and `s 0` lose nothing, so they bring no warning.
- `pack` warns if it drops a binary STL file's colors, whether they're on its triangles or given by `COLOR=` in its header. It also warns if it merges the solids of a text STL file, whose names aren't kept. Nearly every STL file has normals and a name, so its normals, a lone solid's name and the rest of a header are dropped with no warning.
- Vertices that no face uses are dropped with no warning. So OBJ files that are joined by `cat` can lose a shape, since the second file's faces then refer to the first one's vertices.

### Names and tags
- A name is the rest of its line, `#` included, without the blanks at its ends. One of over 1,024 bytes is refused.
- A tag is empty before its first line, after a line with no name, and in STL. `--part ''` picks the triangles that are in no part.
- The OBJ file that `unpack` writes has every `mtllib` line, then the vertices, and then the faces by part, group and material. STL has no tags, and `unpack` warns if it leaves any out.
- `parts` prints names as they are, even with commas or a terminal's escape codes in them.

### Failed exports, and models that change
- `pack` refuses an input that has no triangles, which is what a failed export often leaves.
- It also refuses an OBJ file whose last line has no line ending, since the file may be cut short, unless that line is blank or only a comment. If the file is whole, add a line ending.
- Some damage can't be seen, so check that the export succeeded. An OBJ file may be cut between lines or in a comment that has a line to itself, and a text STL file may be cut between its solids. A binary STL file whose tail has been zeroed is packed too, with those triangles at the origin.
- `pack` refuses a plain file whose size or modification time changes while it's being read, even one that's redirected to standard input.
- It can't see a change that keeps both: one that puts the time back, as `cp -p` does, one within a tick of the disk's clock (a few milliseconds, or 2 s on FAT), or one that's made through a memory mapping. Nor can it see a save that began before the run and is paused throughout the reading, a single long write that was already under way, or a change to a file that reaches it through a pipe.

### Which files are replaced
- `pack` only replaces a plain file that's empty or packed, and `unpack` replaces any but a packed one. So `pack *.obj` can't destroy a model.
- A file counts as packed if it begins with `FPAK`, whatever its name, and links are followed. But neither command replaces a binary STL file that happens to begin that way. A file that can't be read to find out is left alone.
- The output is looked at again just before it's written, but a file that's saved there during the writing is still replaced.
- Standard output, pipes and devices aren't looked at, so `> model.obj` is up to you.
- Ctrl-C never leaves a part of the output, but it can leave a hidden file beside it. The next save to the same name removes that.

### Which repeats are found
- A loose piece is two or more triangles that are joined by shared edges, and share no edge with the rest. Of loose pieces that are exact copies, at most one is stored, and one repeat lists the others. That isn't promised for a piece in which more than eight triangles share an edge, or a triangle has two corners in the same place.
- An ornament that's joined to a wall may be missed, or found in parts. Such a match of under 256 triangles is left out if it seems to cost more than it saves. To see smaller ones, pack with `--force-size 4`, say.

### The limit on triangles
- A packed file is refused if it asks for more than 2^24 triangles, and more than 1,024 for each of its bytes. If you trust it, give `unpack`, `report` or `parts` another limit with `--max-triangles N`. The limit counts the whole model, even if you unpack just one part.
- `pack` never writes such a file. A model as regular as a huge flat sheet is padded to one byte for each 1,024 triangles.

### Options and exit codes
- An option that takes a value can only be given once, even with the same value. For two parts, run `unpack` twice.
- `--axes x, -z, y` is refused for the unknown option `-z`, with no mention of `--axes`. Leave out the blanks.
- The exit code is 1 for an empty, malformed, damaged or oversized input, or if no triangle has the tags that you ask for.
- It's 2 for a bad command line, a file that can't be read, a model that changed while it was read, or an output that mustn't be replaced.
- It's 3 if the output can't be written. But an output that's a looping link, or whose name is too long, gives 2.

## How it works
src/main.stet has the four commands, and src/command_line.stet has their options. Only the modules in src/files/ touch a file. The work itself goes through these modules in src/.

1. `pieces` reads the file on all cores, `welding` merges the points that are in one place, and `surface` links the triangles that share an edge. They stay in the file's order, and `face_order` breaks every tie in a way that doesn't depend on it.
2. `loose_pieces` takes the model apart, and `shapes` gives each piece a hash that's the same for all of its copies. `loose_copies` matches a piece against the first with its hash, and takes it off the model if every coordinate agrees.
3. `fingerprints` hashes each triangle's neighborhood, out to four triangles away and then two, one and none, ignoring position, mirroring and quarter turns, and `grouping` brings equal hashes together.
4. `search` tries each triangle that's left against at most three others of its group, rarest group first. `growth` spreads each exact match across shared edges, and the largest is peeled off the model. It's greedy, so it can miss a repeat, or find it in parts. `previews` works out its turns ahead of time, on all cores.
5. `differences` and `repeats` write what's left and the copies, through a range coder, while `unpacking` reads the bytes back on another core to check them. The search never sees the tags. `tagging` keeps them as spans of faces, which are written last, once `duplicates` has put those of a doubled triangle in a fixed order. The file's layout is in src/archive.stet.
6. To unpack, `expansion` puts the copies back, `selection` picks and sorts the faces by their tags, and `printout` turns them to any other axes, and formats the file on all cores while it's being written.

src/plain/ has the plain version, a slow and simple model of reading, packing and unpacking that only the tests use. It's kept up to date with the program's rules, and shares only its geometry and its reading of numbers. It has no command line, report or limit on triangles.

A module's tests are beside it. The tests of whole commands are in src/main.tests and src/commands/, with a file for each kind of rule, and the scripts in test/ run the built program. NOTES.md lists the rules that have to hold.
