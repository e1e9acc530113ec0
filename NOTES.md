# Notes

## Rules that always hold
1. Every file that `pack` writes opens in `unpack`, `report` and `parts` with no option, and I get back exactly the triangles that I packed. None is lost and none is added, even where repeats overlap, and one that I had twice comes back twice.
2. Every triangle faces the way it did, in mirrored copies too. One that faced outward still does with any `--axes`.
3. A patch is a copy only if every coordinate matches exactly. Nothing is ever rounded.
4. Of loose pieces that are exact copies of one another (moved, mirrored, quarter-turned or inside out), at most one has any stored triangles, however many others resemble them and whatever `--force-size` is. The report lists the rest in one repeat, as copies of the whole piece. The one that's kept is still searched, within itself and against the rest of the model.
   - A loose piece is two or more triangles that are joined by shared edges, and share no edge with the rest of the model.
   - A piece is exempt if more than eight of its triangles share an edge, or if one has two corners in the same place.
5. No model makes the program compare every pair of its pieces, triangles or points.
6. Every triangle comes back with exactly the tags that it had, even if it's a copy of a triangle with other tags, or the same triangle is in two parts. Tags never change which triangles are stored and which are copied.
   - A triangle's tags are its part, group and material: the names on the latest `o`, `g` and `usemtl` lines above it.
7. `unpack` writes each triangle that I asked for exactly once, with its corners exactly where any `--axes` put them. So unpacking each part in turn, the unnamed one included, gives every triangle of the model exactly once.
8. A damaged packed file is refused, and never gives me a wrong model.
9. A file that I packed with an earlier version opens as it did then, even an empty one.
10. A run that fails or is refused leaves my files as they were.
11. `pack` never replaces a model, and `unpack` never replaces a packed file. Neither replaces a binary STL file that begins with `FPAK`.
12. `pack` refuses a plain file whose size or modification time changes while it's read, however it's given.
13. An OBJ file that's cut short never gains a triangle that the model didn't have.

## Other rules

### Reading a model
- The input's format is told by its contents.
- The order of a triangle's corners decides which way it faces, whatever normal the file gives it.
- An OBJ file is refused if it has a face that isn't a triangle, a line, a curve, or a face above its vertices.
- Each vertex or face of a text file needs a line of its own. A file is refused if `v`, `f` or `vertex` and three numbers come later in a line, even as part of a name, though not in an OBJ comment. So `o lid # f 1 2 3` is refused, since its `#` is part of the name. A word such as `50ml` is no number, in OBJ or in STL. A keyword has to be a word of its own, so `o lidf 1 3 2` is just a name.
- A backslash doesn't continue an OBJ line. Each line is read by itself, so a vertex or a face that's split in that way is refused, with a message that doesn't mention the backslash.
- An OBJ file's last line needs an LF, CR or CRLF even if it ends in a comment, as `f 1 2 3 # lid` does. If that line or an earlier one is malformed, that's the message.
- `g left right` is one group, and `mtllib a.mtl b.mtl` is one name. An `mtllib` line with no name is dropped.
- A name of over 1,024 bytes is refused even if no triangle has it, and on an `mtllib` line too.
- `s off` and `s 0` bring no warning even with a comment after them. Any other `s` line does, such as `s`, `s OFF`, `s 00` or `s off 1`.
- An STL solid with no triangles still counts toward the warning about solids. `COLOR=` only counts in capitals.
- A model that changes is refused for that, even if what was read is malformed too. One that's renamed, removed or replaced by a rename during the run hasn't changed, and is packed as it was.
- A model has at most 2^30 triangles, and has to fit in memory.

### Finding repeats
- A true mirror image still faces outward, so its corners are listed in reverse. Some exporters leave them as they were, which turns the patch inside out. Both count as copies.
- A patch is connected by shared edges. An ornament made of separate shells is listed as a repeat for each.
- If a loose piece is a copy in several ways, the report gives the plainest: moved, then turned, then mirrored, and inside out last.
- Neighborhoods reach four triangles out. An ornament that's joined to a wall may be missed where even those recur by chance, or where more than eight triangles share an edge.
- A match of 256 or more triangles is always copied. On a nearly flat surface, that can make the file larger than differences alone would.
- A single triangle is only copied with `--force-size 1`, or beside coordinates so huge that it seems to save room.
- The same triangles with the same tags pack to the same bytes, whatever their order or format. The order of the `mtllib` names does count.

### Writing a file
- STL output is binary, unless a 32-bit float would round a coordinate, and then it's text.
- STL output isn't sorted by tags. It warns only if a triangle that it holds had a tag.
- Axes that mirror the model make `f 1 2 3` into `f 1 3 2`, and likewise in STL. A coordinate of zero is never written as `-0`.
- The output never goes to the input's file, even by way of a link or a redirected stream.
- An output that mustn't be replaced is refused before the input is read, so that's the message if both are at fault. An empty one is replaced even if it can't be read.
- A link that leads to the file that standard output is writing, as /dev/stdout does, counts as standard output. The same goes for standard error.
- Earlier versions take a padded file for a damaged one, and refuse one with tags or `mtllib` names as a format that they don't know.
