import random
import ./geometry { Triangle }
import ./labels { Kind, Labels }
import ./obj
import ./plain/mesh as plain_mesh
import ./plain/obj as plain_obj
import ./plain/stl as plain_stl
import ./plain/tags as plain_tags
import ./point_list { NarrowPoint, widened }
import ./samples { Near }

fn expect_plain_files(triangles: [Triangle], piece_size: Size, given: Labels = Labels {}) {
  (model, tagged) = (samples.mesh_of(triangles), Tagging.of(given, triangles.size))
  obj_file = samples.bytes_of(Printout.of(:obj, model, tagged, Filter {}, unturned, piece_size))
  stl_file = samples.bytes_of(Printout.of(:stl, model, tagged, Filter {}, unturned, piece_size))

  var built = plain_mesh.Builder.new(), plain = List<u8>()
  for triangle in triangles { built.add_triangle(triangle) }
  spelled = samples.plain_tagging(given, triangles.size)
  plain_obj.write(built.mesh, spelled, piece => plain.extend(piece))
  expect obj_file == plain

  plain.clear()
  plain_stl.write(built.mesh, piece => plain.extend(piece))
  expect stl_file == plain

  // A slip that both versions share would show here.
  faces = List.filled_by(triangles.size, face => (copy spelled.of_faces[face], triangles[face]))
  expect tagged_faces(obj_file) == faces.sorted_by(face => copy face.0)
  expect samples.triangles_of(stl.read(stl_file).model) == triangles
}

fn tagged_faces(obj_file: [u8]) -> List<(plain_tags.Tags, Triangle)> {
  contents = obj.read(obj_file)
  of_faces = samples.plain_tagging(contents.labels, contents.model.faces.size).of_faces
  List.filled_by(of_faces.size, face => (copy of_faces[face], contents.model.triangle(face)))
}

test "the pieces make the files that the plain version wrote" (
  triangles: List<Triangle>,
  size: u8,
) {
  expect_plain_files(triangles, 1 + size % 5)
}

test "floats of any size, and numbers of any length" (numbers: List<(i8, u8)>) {
  (base, powers) = each((Int(2), 52), (10, 16))
  values = numbers.map(((n, power)) => Int(n) * base.pow(Int(power) % powers))
  var points = List<geometry.Point>(), triangles = List<Triangle>()
  for i in 2..values.size { points.push([values[i - 2], values[i - 1], values[i]]) }
  for i in 2..points.size { triangles.push([points[i - 2], points[i - 1], points[i]]) }
  expect_plain_files(triangles, 3)
}

test "the longest lines fit" {
  narrow: NarrowPoint = [i32.min_value(); 3]
  name = "x".repeat(labels.max_name_size)
  changes = Kind.all.map(kind => samples.change(kind, name, 0))
  for point in [widened(narrow), [-geometry.max_coordinate; 3]] {
    expect_plain_files([[point; 3]], 1)
    expect_plain_files([[point; 3]], each(1, 2), Labels { changes, libraries: [name.bytes] })
  }
}

test "faces are written under their tags, wherever the pieces end" (
  corners: List<[Near; 3]>,
  seed: u32,
) {
  var rng = random.new(seed)
  triangles = samples.crowded(corners) + samples.ornament(1, 3)
  expect_plain_files(triangles, 1 + rng.below(9), samples.any_labels(edit rng, triangles.size))
}

fn any_wanted(edit rng: random.Rng, usual: [u8]) -> List<u8>? {
  match rng.below(8) {
    0 => samples.names[rng.below(samples.names.size)]
    1..=4 => usual
    else => none
  }
}

test "a filter leaves the faces that match, and the points that those use, in any axes" (
  corners: List<[Near; 3]>,
  seed: u32,
) {
  var rng = random.new(seed)
  triangles = samples.crowded(corners) + samples.ornament(1, 3)
  (model, given) = (samples.mesh_of(triangles), samples.any_labels(edit rng, triangles.size))
  (tagged, spelled) =
    (Tagging.of(given, triangles.size), samples.plain_tagging(given, triangles.size))
  sample = spelled.of_faces[rng.below(triangles.size)]
  filter = Filter {
    part: any_wanted(edit rng, sample.part),
    group: any_wanted(edit rng, sample.group),
    material: any_wanted(edit rng, sample.material),
  }

  var built = plain_mesh.Builder.new(), plain = List<u8>()
  for triangle in triangles { built.add_triangle(triangle) }
  axes: Symmetry = each(unturned, rng.below(geometry.symmetry_count))
  turned = built.mesh.in_axes(geometry.turn(axes, [1, 2, 3]))
  (kept, kept_tags) = plain_tags.select(turned, spelled, filter)
  plain_obj.write(kept, kept_tags, piece => plain.extend(piece))
  expect samples.bytes_of(Printout.of(:obj, model, tagged, filter, axes, 1 + rng.below(9))) == plain

  plain.clear()
  plain_stl.write(kept, piece => plain.extend(piece))
  expect samples.bytes_of(Printout.of(:stl, model, tagged, filter, axes, 1 + rng.below(9))) == plain
}

test "the parts in turn have each face once" (corners: List<[Near; 3]>, seed: u32) {
  var rng = random.new(seed)
  model = samples.mesh_of(samples.crowded(corners + corners))
  tagged = Tagging.of(samples.any_labels(edit rng, model.faces.size), model.faces.size)
  parts = samples.names.sorted()
    .map(part => samples.bytes_of(Printout.of(:obj, model, tagged, Filter { part })))
  expect parts.flat_map(file => tagged_faces(file))
    == tagged_faces(samples.bytes_of(Printout.of(:obj, model, tagged)))
}

test "a part's STL file is binary, even if a float would round another part" {
  far: Triangle = [[0, 0, 0], [1, 0, 0], [0, (1 << 24) + 1, 0]]
  model = samples.mesh_of([far] + samples.ornament(1, 1))
  tagged = Tagging.of(Labels { changes: [samples.change(:part, "cap", 1)] }, 3)
  expect Printout.of(:stl, model, tagged, Filter { part: "cap".bytes }).format == :binary_stl
  expect Printout.of(:stl, model, tagged, Filter { part: "".bytes }).format == :text_stl
}

// Returns the triangles of the OBJ file, and those of the STL file.
fn written_in(axes: Symmetry, triangles: [Triangle]) -> [List<Triangle>; 2] {
  (model, tagged) = (samples.mesh_of(triangles), Tagging.untagged(triangles.size))
  obj_file = samples.bytes_of(Printout.of(:obj, model, tagged, Filter {}, axes))
  stl_file = samples.bytes_of(Printout.of(:stl, model, tagged, Filter {}, axes))
  [samples.triangles_of(obj.read(obj_file).model), samples.triangles_of(stl.read(stl_file).model)]
}

test "corners anywhere on the grid are written where the axes put them" (
  triangles: List<Triangle>,
  axes: Symmetry,
) {
  for written in written_in(axes, triangles) {
    expect written == samples.placed(triangles, samples.place(0, axes))
  }
}

// Six times the volume of a closed surface, which is negative if it's inside out.
fn signed_volume(triangles: [Triangle]) -> Int {
  triangles.sum(([a, b, c]) => {
    a[0] * (b[1] * c[2] - b[2] * c[1])
      + a[1] * (b[2] * c[0] - b[0] * c[2])
      + a[2] * (b[0] * c[1] - b[1] * c[0])
  })
}

test "no axes turn a solid inside out" {
  [o, x, y, z]: [geometry.Point; 4] = [[0, 0, 0], [9, 0, 0], [0, 40, 0], [0, 0, 7]]
  solid: List<Triangle> = [[o, y, x], [o, x, z], [x, y, z], [y, o, z]]
  for written in written_in(each(0..geometry.symmetry_count), solid) {
    expect signed_volume(written) == 9 * 40 * 7
  }
}
