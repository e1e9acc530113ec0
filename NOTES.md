# Notes

## Open questions about the spec
None.

## Rules that always hold
1. Every file that `pack` writes opens in `unpack` and `report` with no option, and I get back exactly the triangles that I packed: none is lost, none is added, and one that I had twice comes back twice.
2. Every triangle faces the way it did, in mirrored copies too.
3. A patch is a copy only if every coordinate matches exactly. Nothing is ever rounded.
4. Each triangle is produced once, even where repeats overlap.
5. Of loose pieces that are exact copies of one another (moved, mirrored, quarter-turned or inside out), at most one has any stored triangles, however many others resemble them and whatever `--force-size` is. The report lists the rest in one repeat, as copies of the whole piece. The one that's kept is still searched, within itself and against the rest of the model. No model makes the program compare every pair of its pieces, triangles or points.
   - A loose piece is two or more triangles that are joined by shared edges, and share no edge with the rest of the model.
   - A piece is exempt if more than eight of its triangles share an edge, or if one has two corners in the same place.
6. A damaged file is refused, and never gives me a wrong model.
7. A run that fails leaves my files as they were.
8. A file that I packed with an earlier version opens as it did then, even an empty one.

## Other rules
- A model is read and written as Wavefront OBJ or STL.
- Only the triangles are kept, and not names, materials, colors, texture coordinates, stored normals or unused vertices.
- A coordinate has at most 18 digits, so that the arithmetic on it is exact in 64 bits.
- A true mirror image still faces outward, so its corners are listed in reverse. Some exporters leave them as they were, which turns the patch inside out. Both count as copies.
- A small match that isn't a whole piece is left out unless it seems to save room, or `--force-size` asks for it.
- Neighborhoods reach four triangles out. Where even those recur by chance, an ornament that's joined to a wall may be missed, or found in parts.
- A patch is connected by shared edges. An ornament made of separate shells is listed as a repeat for each.
- If a loose piece is a copy in several ways, the report gives the plainest: moved, then turned, then mirrored, and inside out last.
- A single triangle is only copied with `--force-size 1`.
- Where more than eight triangles share an edge, a repeat across it may be missed.
- A match of 256 or more triangles is always copied. On a nearly flat surface, that can make the file larger than differences alone would.
- The order of a triangle's corners decides which way it faces, whatever normal the file gives it.
- The same triangles pack to the same bytes, whatever their order or format.
- An OBJ file is refused if it has a face that isn't a triangle, a line, a curve, or a face above its vertices. Packing says so if it drops an OBJ file's names, materials or normals, or a color.
- Each vertex or face of a text file needs a line of its own. A file is refused if `v`, `f` or `vertex` and three numbers come later in a line, even as part of a name, though not in an OBJ comment.
- The input's format is told by its contents. The output is STL if its name ends in .stl, and otherwise OBJ. STL is binary, unless a 32-bit float would round a coordinate, and then it's text.
- The output may replace an existing file, but never the input, even by way of a link or a redirected stream.
- Earlier versions take a padded file for a damaged one.
- A model has at most 2^30 triangles, and has to fit in memory.
