# Reviews

## 2027-01-08, at ddc0287

### Bugs

**1. A model that's saved over while `pack` reads it is packed as a blend of both versions, with no warning.**

    for z in 1 2; do
      seq 2000000 | sed "s/.*/v & 0 $z\nv & 1 $z\nv 0 0 $z\nf -3 -2 -1/" > $z.obj
    done
    cp 1.obj m.obj
    facetpack pack m.obj m.fpak &
    sleep 0.005; dd if=2.obj of=m.obj conv=notrunc; wait $!
    facetpack unpack m.fpak - | awk '/^v/ { n[$4]++ } END { print n[1] + 0, n[2] + 0 }'

- **Right:** the old model, with all 4,000,001 points at z = 1, or the new one, with all at z = 2, or a refusal that leaves m.fpak alone. Rule 1 in NOTES.md promises exactly the triangles that I packed, and rule 6 that I never get a wrong model.
- **Seen:** exit 0, the usual summary, and a model that's neither, such as 387,323 points at z = 1 and 3,612,679 at z = 2. It's a race, which went this way in 9 of 20 runs.
- A plain `cp` does it too, if `pack` is held up meanwhile. With the same two models as text STL, `facetpack pack m.stl m.fpak & sleep 0.01; kill -STOP $!; cp 2.stl m.stl; kill -CONT $!` gave a blend in 10 of 10 runs. Binary STL that was rewritten in place gave one in 1 of 20. Replacing the file by a rename never did.

**2. Minor: some bad values of `--axes` are refused without a mention of `--axes`.**

    facetpack unpack --axes x, -z, y bottle.fpak out.obj

- **Right:** the value is `x,`, so TICKET.md asks to "exit with 2, mention `--axes`, and write nothing", as `--axes x, y, z` does. This is the ticket's own example, typed with blanks as the report prints its formulas.
- **Seen:** `facetpack: unknown option -z (see --help)`. `--axes x -z y` gives the same, and `--axes=x, y, z` gives "too many arguments for PACKED MODEL". All three do exit with 2, and write nothing.

### For the owner to decide
Each of these exits with 0, and gives no warning.
- **An OBJ file that's cut short is packed,** as README.md says, and replaces a good packed file. It can also gain a triangle that the model never had: without its last two bytes, the sample bottle ends in `f 23961 23953 2396`, and the summary still counts all 47,864. A file that an exporter is still writing is taken too: 2 of 5 runs packed under 1.5 million of its 8 million triangles.
- **The output may replace any file but the input,** as NOTES.md says. So in a folder of two models, `pack *.obj` destroys the second, and so does `unpack *.fpak`.
- **Only the last of a repeated option counts.** `--part stopper --part 'bead 1'` writes just the bead, so a maker could be sent one part of two. `--axes bad --axes x,y,z` is accepted.
- **A face that's run onto a name, with no blank between, is lost.** `o lidf 1 3 2` is read as a name.
- **A binary STL file whose second half is zeros,** as a broken download may leave it, is packed with its full count of triangles, half of them at the origin.

### Tried, with no fault found
- 15,000 random models, checked in Python, with doubled, two-sided, crowded and zero-area triangles, tags, and coordinates of up to 18 digits. The checks were the round trip, axes with filters in both formats, and the same bytes in any order. For those of under 500 triangles, they also covered rule 5 and the report's formulas.
- 20 awkward shapes of about a million triangles, such as a fan, voxels and one triangle repeated, with `--force-size` 1 and 256. None took over 5 s to pack.
- Sheets at 2^24 triangles and just over, padded and tagged, and one of 118 million, by way of OBJ and of a 5.9 GB STL file. The limit of 2^30 doesn't fit in this machine's memory.
- Odd names and numbers, and 6,000 mutated OBJ files, each read whole and across the boundary of two pieces.
- 2,400 packed files with a flipped bit, the same with a mended checksum, and as many cut short.
- Links, named pipes, full and closed outputs, kills, odd file names, and the program piped into itself.
- Files from an earlier build, an empty one included, and the output of the build before `--axes`.

## 2027-01-08, a second look, at 2aeea15
The code hasn't changed, so both bugs above are still open. This review found three minor ones, where the program differs from README.md or NOTES.md. None loses or changes a triangle.

### Bugs

**3. Minor: an STL file's normals and the names of its solids are dropped with no warning.**

    printf 'solid %s\nfacet normal 0 0 -1\nouter loop\nvertex 0 0 0\nvertex %s 0 0\nvertex 0 1 0\nendloop\nendfacet\nendsolid\n' cap 1 glass 2 |
      facetpack pack - m.fpak

- **Right:** a warning. NOTES.md allows dropping them, but README.md says, of OBJ and STL alike, that "`pack` warns if it drops normals or the like". Neither the names nor these normals can be worked out again.
- **Seen:** exit 0, and only the summary. The cap and the glass come back as one nameless lump, with the normal (0, 0, 1) in place of (0, 0, -1). A binary file is as silent about such a normal, and about a `COLOR=` in its header.

**4. Minor: some outputs that can't be written give exit code 2.**

    ln -s loop loop; facetpack pack bottle.obj loop

- **Right:** 3, which README.md gives for "the output can't be written". A link into a missing folder does give 3.
- **Seen:** 2. `unpack` does the same, and also for an output whose name has 300 bytes.

**5. Minor: a single triangle is copied without `--force-size 1`.**

    printf 'v %s\n' '0 0 0' '1 0 0' '0 2 0' '1e17 2e17 3e17' '2e17 3e17 4e17' '3e17 4e17 5e17' \
      '10 0 0' '11 0 0' '10 2 0' '4e17 5e17 6e17' '5e17 6e17 7e17' '6e17 7e17 8e17' > m.obj
    printf 'f %s\n' '1 2 3' '2 1 4' '3 2 5' '1 3 6' '7 8 9' '8 7 10' '9 8 11' '7 9 12' >> m.obj
    facetpack pack m.obj - | facetpack report -

- **Right:** 8 stored. NOTES.md says "A single triangle is only copied with `--force-size 1`."
- **Seen:** 7 stored, and "1 copy of the 1 triangle between (0, 0, 0) and (1, 2, 0)". The copy is exact, and I only saw this beside coordinates of 16 digits or more.

### For the owner to decide
- **Copies can make a nearly flat surface nine times larger.** NOTES.md names the gap, but not its size. A sheet of 400 by 400 squares with one point in 10,000 raised packs to 6,009 bytes, against 649 in a scratch build with the search turned off. With one in ten raised, it's 138,309 against 73,513.
- **The report doesn't show how often an ornament on a wall is used.** With 100 identical ornaments of 288 triangles in a rough wall, all 99 copies are found, but they're listed as 31 repeats. Symmetric ones that were only moved are often listed as mirrored or turned.
- **A two-sided surface takes four times the room,** though its back is one copy of its front. A rough wall of 20,000 triangles packs to 14,545 bytes, and to 58,377 with each triangle also reversed.
- **Ctrl-C during `unpack` leaves a hidden file,** such as `.o.stl.9ef6787e20b6a6e1.saving~` of 148 MB. The old output is intact. The next save to the same name removes the hidden file, but a save to another name doesn't.
- **An OBJ line that's continued with `\`,** as the format allows, is refused for a wrong reason. `f 1 2 \` with `3` below it gives "a face refers to a vertex that isn't defined above it".
- **`cat cap.obj glass.obj | facetpack pack - both.fpak` can lose the glass,** with exit 0 and the expected count. Its faces then refer to the cap's vertices, as the format has it, and its own are dropped as unused, with no warning.
- **`parts` prints names as they are.** A terminal's escape codes in a name are passed on, and a part named `cap, material brass` prints just as the part `cap` in brass does.

### Tried, with no fault found
- 510 random models of 512 to 360,000 triangles, with loose pieces around the sizes at which the work is shared among cores, and coordinates that cross 2^24 and 2^31 or have 18 digits. Python checked the round trip with tags, one repeat for each set of loose copies, rule 11, the report's totals and the list of parts. Each packed to the same bytes when shuffled, on fewer cores, and with an unused vertex far away.
- 50 to 400 pairs of loose pieces of 33,800 triangles, where time and memory grew in step with the size. Also a million parts with as many `mtllib` names, 200 sheets in one place, long strips, and one triangle far from all the rest.
- The same model up to eight times over, and beads whose poles exempt them from rule 5, which were still stored about once.
- A text STL file of 6.2 GB through a pipe, which packed to the same bytes as its OBJ file.
- One format inside or after another, a binary STL file or a packed file twice over, UTF-16, and `--part` with 29 names that look like options, aren't UTF-8 or have rare characters.
- Nonblocking pipes, a socket that's reset, a terminal that hangs up, limits on file size and open files, three runs that write one output at once, and more ways to name the input as the output, such as /dev/fd/3.
