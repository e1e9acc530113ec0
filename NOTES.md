# Notes

## Open questions about the spec
- **Which files hold a model?** The spec names no format. The program reads and writes Wavefront OBJ and STL.
- **Is anything but the triangles part of the model?** The spec only promises the triangles, so names, materials, colors, texture coordinates, stored normals and unused vertices aren't kept.
- **Which way does a mirrored patch face?** A true mirror image still faces outward, so its corners are listed in reverse. Some exporters leave them as they were, which turns the patch inside out. Both count as copies, and each comes back facing as it did.
- **How large can a coordinate be?** The spec gives no limit. The program takes 18 digits, so that the arithmetic on them is exact in 64 bits.

## Rules that always hold
1. I get back exactly the triangles that I packed: none is lost, none is added, and one that I had twice comes back twice.
2. Every triangle faces the way it did, in mirrored copies too.
3. A patch is a copy only if every coordinate matches exactly. Nothing is ever rounded.
4. Each triangle is produced once, even where repeats overlap.
5. A patch that I moved, mirrored or quarter-turned is stored once, and finding it doesn't take a comparison of every pair.
6. A damaged file is refused, and never gives me a wrong model.
7. A run that fails leaves my files as they were.
