// Models for the tests, and plain ways to compare them.
import random
import splitmix
import ./geometry { Placement, Point, Symmetry, Triangle }
import ./labels { Change, Kind, Labels }
import ./mesh { Mesh }
import ./plain/tags as plain_tags
import ./printout { Printout }
import ./tagging { Tagging }

// One of only 12 points, so that generated triangles often share edges, repeat or have no area.
pub type Near = Int where 0 <= it < 12

fn triangle_of(corners: [Near; 3]) -> Triangle {
  [near_point(corners[0]), near_point(corners[1]), near_point(corners[2])]
}

fn near_point(n: Near) -> Point { [n % 3 - 1, n / 3 % 2, n / 6] }

pub fn mesh_of(triangles: [Triangle]) -> Mesh {
  var builder = mesh.Builder.new()
  for triangle in triangles { builder.add_triangle(triangle) }
  builder.finish()
}

pub fn triangles_of(model: Mesh) -> List<Triangle> {
  List.filled_by(model.faces.size, id => model.triangle(id))
}

pub fn crowded(corners: [[Near; 3]]) -> List<Triangle> { corners.map(three => triangle_of(three)) }

pub fn rotated(triangle: Triangle) -> Triangle { [triangle[1], triangle[2], triangle[0]] }

// Two models give the same list exactly if they have the same triangles, facing the same ways.
pub fn standard(triangles: [Triangle]) -> List<List<Int>> {
  triangles
    .map(t => {
      spellings = [t, rotated(t), rotated(rotated(t))].map(u => u.flat_map(point => point.list()))
      spellings.sorted()[0]
    })
    .sorted()
}

// The same, for triangles that have tags.
pub fn standard_tagged(
  triangles: [Triangle],
  tags: [plain_tags.Tags],
) -> List<(plain_tags.Tags, List<Int>)> {
  require tags.size == triangles.size

  List.filled_by(tags.size, face => (copy tags[face], standard([triangles[face]])[0])).sorted()
}

// A sheet of squares, each cut in two, with corners at the given heights.
pub fn sheet(
  columns: Size,
  rows: Size,
  height: fn(Int, Int) -> Int,
  spacing: Int = 100,
) -> List<Triangle> {
  var triangles = List<Triangle>()
  for x in 0..columns {
    for y in 0..rows {
      corners = [(x, y), (x + 1, y), (x + 1, y + 1), (x, y + 1)].map(((i, j)) => Point([
        spacing * i,
        spacing * j,
        height(i, j),
      ]))
      triangles.push([corners[0], corners[1], corners[2]])
      triangles.push([corners[0], corners[2], corners[3]])
    }
  }

  triangles
}

// A height below 2^bits that depends on nothing but the other arguments.
pub fn noise(seed: Int, x: Int, y: Int, bits: Int = 20) -> Int {
  Int(splitmix.mix(u64.wrap((seed * 4096 + x) * 4096 + y)) >> (64 - bits))
}

// A sheet with no two parts alike, and no symmetry of its own.
pub fn ornament(seed: Int, side: Size) -> List<Triangle> {
  sheet(side, side, (x, y) => noise(seed, x, y))
}

pub fn placed(triangles: [Triangle], placement: Placement) -> List<Triangle> {
  triangles.map(triangle => {
    a: Point = placement.apply(triangle[0])
    b: Point = placement.apply(triangle[1])
    c: Point = placement.apply(triangle[2])
    if placement.reverses_corners() { [a, c, b] } else { [a, b, c] }
  })
}

// The nth of a row of places that are far enough apart for any ornament.
pub fn place(n: Int, symmetry: Symmetry = 0, is_inside_out: Bool = false) -> Placement {
  Placement { symmetry, offset: [n * 10_000_000, 0, 0], is_inside_out }
}

pub fn change(kind: Kind, name: Str, faces_above: Size) -> Change {
  Change { kind, name: name.bytes, faces_above }
}

pub const names: List<List<u8>> = ["", "cap", "cap 2", "Cap", "glass", "Material #25", [0xe9]]

// Some names are set again, or have no face below them.
pub fn any_labels(edit rng: random.Rng, face_count: Size) -> Labels {
  var given = Labels {}
  rarity = [2, 5, 40][rng.below(3)]
  for faces_above in 0..=face_count {
    while rng.below(rarity) == 0 {
      (kind, name) = (Kind.all[rng.below(3)], names[rng.below(names.size)])
      given.changes.push(Change { kind, name, faces_above })
    }
  }

  for _ in 0..rng.below(4) { given.libraries.push(names[1 + rng.below(3)]) }
  given
}

pub fn spelled_out(tagged: Tagging) -> plain_tags.Tagging {
  plain_tags.Tagging {
    of_faces: List.filled_by(tagged.face_count(), face => plain_tags.Tags {
      part: tagged.name(tagged.span_of(face).tags, :part),
      group: tagged.name(tagged.span_of(face).tags, :group),
      material: tagged.name(tagged.span_of(face).tags, :material),
    }),
    libraries: tagged.libraries,
  }
}

// Gives each face the latest name of each kind above it.
pub fn plain_tagging(given: Labels, face_count: Size) -> plain_tags.Tagging {
  plain_tags.Tagging {
    of_faces: List.filled_by(face_count, face => plain_tags.Tags {
      part: latest_name(given, :part, face),
      group: latest_name(given, :group, face),
      material: latest_name(given, :material, face),
    }),
    libraries: Set.of(given.libraries).keys(),
  }
}

fn latest_name(given: Labels, kind: Kind, face: Size) -> List<u8> {
  latest =
    given.changes.last_where(one => one.kind == kind and one.faces_above <= face) else return []
  latest.name
}

pub fn bytes_of(file: Printout) -> List<u8> {
  var bytes = List<u8>()
  file.write(piece => bytes.extend(piece))
  bytes
}

pub fn obj_file(model: Mesh) -> List<u8> {
  bytes_of(Printout.of(:obj, model, Tagging.untagged(model.faces.size)))
}

pub fn stl_file(model: Mesh) -> List<u8> {
  bytes_of(Printout.of(:stl, model, Tagging.untagged(model.faces.size)))
}

// The ways that a file could pick its hashes to crowd a table.
pub type Crowding = equal | low_bits_equal | narrow_range | wrapping_around

pub fn crowded_hash(kind: Crowding, n: Int) -> u32 {
  match kind {
    :equal => 7
    :low_bits_equal => u32.wrap((n << 20) + (n >> 12))
    :narrow_range => u32.wrap((n << 28) + (n >> 4))
    :wrapping_around => ~u32.wrap((n << 28) + (n >> 4))
  }
}
