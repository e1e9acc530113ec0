# Reviews

## 2027-01-08, at ddc0287

### Bugs

**1. A model that's saved over while `pack` reads it is packed as a blend of both versions, with no warning.**

    for z in 1 2; do
      seq 2000000 | sed "s/.*/v & 0 $z\nv & 1 $z\nv 0 0 $z\nf -3 -2 -1/" > $z.obj
    done
    cp 1.obj m.obj
    facetpack pack m.obj m.fpak &
    sleep 0.005; dd if=2.obj of=m.obj conv=notrunc; wait $!
    facetpack unpack m.fpak - | awk '/^v/ { n[$4]++ } END { print n[1] + 0, n[2] + 0 }'

- **Right:** the old model, with all 4,000,001 points at z = 1, or the new one, with all at z = 2, or a refusal that leaves m.fpak alone. Rule 1 in NOTES.md promises exactly the triangles that I packed, and rule 6 that I never get a wrong model.
- **Seen:** exit 0, the usual summary, and a model that's neither, such as 387,323 points at z = 1 and 3,612,679 at z = 2. It's a race, which went this way in 9 of 20 runs.
- A plain `cp` does it too, if `pack` is held up meanwhile. With the same two models as text STL, `facetpack pack m.stl m.fpak & sleep 0.01; kill -STOP $!; cp 2.stl m.stl; kill -CONT $!` gave a blend in 10 of 10 runs. Binary STL that was rewritten in place gave one in 1 of 20. Replacing the file by a rename never did.

**2. Minor: some bad values of `--axes` are refused without a mention of `--axes`.**

    facetpack unpack --axes x, -z, y bottle.fpak out.obj

- **Right:** the value is `x,`, so TICKET.md asks to "exit with 2, mention `--axes`, and write nothing", as `--axes x, y, z` does. This is the ticket's own example, typed with blanks as the report prints its formulas.
- **Seen:** `facetpack: unknown option -z (see --help)`. `--axes x -z y` gives the same, and `--axes=x, y, z` gives "too many arguments for PACKED MODEL". All three do exit with 2, and write nothing.

### For the owner to decide
Each of these exits with 0, and gives no warning.
- **An OBJ file that's cut short is packed,** as README.md says, and replaces a good packed file. It can also gain a triangle that the model never had: without its last two bytes, the sample bottle ends in `f 23961 23953 2396`, and the summary still counts all 47,864. A file that an exporter is still writing is taken too: 2 of 5 runs packed under 1.5 million of its 8 million triangles.
- **The output may replace any file but the input,** as NOTES.md says. So in a folder of two models, `pack *.obj` destroys the second, and so does `unpack *.fpak`.
- **Only the last of a repeated option counts.** `--part stopper --part 'bead 1'` writes just the bead, so a maker could be sent one part of two. `--axes bad --axes x,y,z` is accepted.
- **A face that's run onto a name, with no blank between, is lost.** `o lidf 1 3 2` is read as a name.
- **A binary STL file whose second half is zeros,** as a broken download may leave it, is packed with its full count of triangles, half of them at the origin.

### Tried, with no fault found
- 15,000 random models, checked in Python, with doubled, two-sided, crowded and zero-area triangles, tags, and coordinates of up to 18 digits. The checks were the round trip, axes with filters in both formats, and the same bytes in any order. For those of under 500 triangles, they also covered rule 5 and the report's formulas.
- 20 awkward shapes of about a million triangles, such as a fan, voxels and one triangle repeated, with `--force-size` 1 and 256. None took over 5 s to pack.
- Sheets at 2^24 triangles and just over, padded and tagged, and one of 118 million, by way of OBJ and of a 5.9 GB STL file. The limit of 2^30 doesn't fit in this machine's memory.
- Odd names and numbers, and 6,000 mutated OBJ files, each read whole and across the boundary of two pieces.
- 2,400 packed files with a flipped bit, the same with a mended checksum, and as many cut short.
- Links, named pipes, full and closed outputs, kills, odd file names, and the program piped into itself.
- Files from an earlier build, an empty one included, and the output of the build before `--axes`.
