// The fast program has to write the same bytes as the plain one, and refuse the same files.
import crc
import random
import ./archive
import ./geometry { Placement, Symmetry, Triangle }
import ./labels { Labels }
import ./plain/archive as plain_archive
import ./plain/mesh as plain_mesh
import ./plain/obj as plain_obj
import ./plain/stl as plain_stl
import ./printout { Printout }
import ./samples { Near, placed }
import ./search { ForcedSize }

// Returns the OBJ and STL files that a packed one unpacks to, or none if it's refused.
fn unpacked_files(packed: [u8]) -> (List<u8>, List<u8>)? {
  unpacked = archive.unpack(packed) catch _ { return none }
  (
    samples.bytes_of(Printout.of(:obj, unpacked.model, unpacked.tagging)),
    samples.bytes_of(Printout.of(:stl, unpacked.model, unpacked.tagging)),
  )
}

fn plain_unpacked_files(packed: [u8]) -> (List<u8>, List<u8>)? {
  unpacked = plain_archive.unpack(packed) catch _ { return none }
  var as_obj = List<u8>(), as_stl = List<u8>()
  plain_obj.write(unpacked.model, unpacked.tagging, piece => as_obj.extend(piece))
  plain_stl.write(unpacked.model, piece => as_stl.extend(piece))
  (as_obj, as_stl)
}

fn expect_agreement(triangles: [Triangle], forced_size: ForcedSize, given: Labels = Labels {}) {
  var built = plain_mesh.Builder.new()
  for triangle in triangles { built.add_triangle(triangle) }
  tagging = samples.plain_tagging(given, triangles.size)
  packed = plain_archive.pack(built.finish(), forced_size, tagging).bytes
  expect archive.pack(samples.mesh_of(triangles), forced_size, given).bytes == packed
  expect unpacked_files(packed) == plain_unpacked_files(packed)
}

test "faces anywhere on the grid" (triangles: List<Triangle>) {
  expect_agreement(triangles + placed(triangles, samples.place(0, symmetry: 25)), 256)
}

test "copies that touch, cross and coincide" (
  corners: List<[Near; 3]>,
  copies: [(Symmetry, Near, Bool); 2],
) {
  var triangles = samples.crowded(corners.first_items(30))
  for (symmetry, shift, is_inside_out) in copies {
    placement = Placement { symmetry, offset: [shift % 3, shift / 3, 0], is_inside_out }
    triangles.append(placed(triangles, placement))
  }

  expect_agreement(triangles, each(1, 3, 256))
}

// A wall with ornaments set into it, and perhaps with holes, faces that are flipped or doubled,
// coordinates that need more than 32 bits, and a mirror image.
fn any_wall(edit rng: random.Rng) -> List<Triangle> {
  (seed, plot) = (rng.below(1000), 4 + rng.below(4))
  (wall_bits, ornament_bits) = (1 + rng.below(5), [1, 3, 12, 29, 50][rng.below(5)])
  sheet = samples.sheet(4 + rng.below(16), 4 + rng.below(12), (x, y) => {
    if x % plot > 0 and y % plot > 0 and samples.noise(seed, x / plot, y / plot, bits: 1) == 0 {
      samples.noise(seed + 1, x % plot, y % plot, ornament_bits)
    } else {
      samples.noise(seed + 2, x, y, wall_bits)
    }
  })

  rarity = [12, 100, 100_000][rng.below(3)]
  var triangles = List<Triangle>()
  for [a, b, c] in placed(sheet, samples.place(rng.below(2) * rng.below(430), rng.below(48))) {
    match rng.below(rarity) {
      0 => {}
      1 => triangles.push([a, c, b])
      2 => triangles.extend([[a, b, c], [b, c, a], [a, a, b]])
      else => triangles.push([a, b, c])
    }
  }

  if rng.below(2) == 0 {
    triangles.append(placed(triangles, samples.place(0, rng.below(48))))
  }

  rng.shuffle(edit triangles)
  triangles
}

test "walls with ornaments, chance repeats and flaws" (seed: u32) {
  var rng = random.new(seed)
  expect_agreement(any_wall(edit rng), [1, 2, 5, 20, 256, 256][rng.below(6)])
}

test "walls with tags" (seed: u32) {
  var rng = random.new(seed)
  wall = any_wall(edit rng)
  expect_agreement(wall, [1, 5, 256][rng.below(3)], samples.any_labels(edit rng, wall.size))
}

test "a forged file is read in the same way" (seed: u32) {
  var rng = random.new(seed)
  patch = samples.sheet(4, 4, (x, y) => samples.noise(seed, x, y, bits: 3))
  model = samples.mesh_of(patch + placed(patch, samples.place(0, 1)))
  given = if each(false, true) { samples.any_labels(edit rng, model.faces.size) } else { Labels {} }
  var file = archive.pack(model, given: given).bytes
  file[5 + rng.below(file.size - 9)] ^= u8(1) << rng.below(8)
  file.store_le32(file.size - 4, crc.crc32(0, file[..file.size - 4]))
  expect unpacked_files(file) == plain_unpacked_files(file)
}
