// A model as a list of points, and a list of faces that refer to them.
import sorted/numbers
import ./geometry { Axis, Point, Symmetry, Triangle, Vector }
import ./point_list { Points, hash }

// Points, faces and the three edges of each face are all numbered in 32 bits.
pub const max_faces = 1 << 30
pub const max_points = 3 * max_faces

pub type PointId = u32
pub type FaceId = u32
pub type Face = [PointId; 3]

// Faces may be repeated or have no area, and needn't form a surface.
pub data Mesh { points: Points = Points {}, faces: List<Face> = [] }

pub inline fn Mesh.triangle(self, id: Int) -> Triangle {
  face = @faces[id]
  [@points.at(face[0]), @points.at(face[1]), @points.at(face[2])]
}

// Turns or mirrors the model about the origin. The points and the faces stay in their order. A
// mirror would turn the faces inside out, so their corners are then listed in reverse.
pub fn Mesh.turn(edit self, symmetry: Symmetry) {
  proved require uses_only(@faces, @points.count())
  claim @faces.size == old @faces.size
  claim every i in 0..@faces.size { is_image_of(self, i, old self, i, symmetry) }

  if symmetry == geometry.unturned { return }
  @points.turn(symmetry)
  if geometry.is_mirror(symmetry) {
    @faces.parallel_each((_, edit face) => { face = [face[0], face[2], face[1]] })
  }
}

pub spec fn uses_only(faces: [Face], point_count: Int) -> Bool {
  every face in faces {
    face[0] < point_count and face[1] < point_count and face[2] < point_count
  }
}

// Every corner is one of the points, and both counts are within their limits.
pub spec fn Mesh.is_valid_within_limits(self) -> Bool {
  uses_only(@faces, @points.count()) and @points.count() <= max_points and @faces.size <= max_faces
}

// Every corner is one of the points, and there are at most three points for each face.
pub spec fn Mesh.is_valid_with_few_points(self) -> Bool {
  uses_only(@faces, @points.count()) and @points.count() <= 3 * @faces.size
}

// Face for face and corner for corner, the two are in the same places. Their ids may differ.
pub spec fn has_same_corners(model: Mesh, other: Mesh) -> Bool {
  model.faces.size == other.faces.size
    and (every i in 0..model.faces.size {
      every k in 0..3 {
        position(model.points, model.faces[i][k]) == position(other.points, other.faces[i][k])
      }
    })
}

// Each face has a source among the other's, and is where the symmetry puts that.
pub spec fn has_corners_of(model: Mesh, other: Mesh, sources: [Int], symmetry: Symmetry) -> Bool {
  model.faces.size == sources.size
    and (every i, source in sources {
      0 <= source < other.faces.size and is_image_of(model, i, other, source, symmetry)
    })
}

// The corners are in the source's order, except that a mirror swaps the last two.
spec fn is_image_of(model: Mesh, face: Int, other: Mesh, source: Int, symmetry: Symmetry) -> Bool {
  require 0 <= face < model.faces.size, 0 <= source < other.faces.size

  every k in 0..3 {
    corner = other.faces[source][if geometry.is_mirror(symmetry) and k > 0 { 3 - k } else { k }]
    position(other.points, corner) is some(from)
      and position(model.points, model.faces[face][k]) is some(to)
      and geometry.takes(symmetry, from, to)
  }
}

// So no face is turned inside out: its front is where the symmetry takes its source's front.
pub proof fn images_keep_their_fronts(
  model: Mesh,
  face: Size,
  other: Mesh,
  source: Size,
  symmetry: Symmetry,
  axis: Axis,
) {
  require face < model.faces.size, source < other.faces.size
  require is_image_of(model, face, other, source, symmetry)

  claim {
    [a, b, c] = other.triangle(source)
    [p, q, r] = model.triangle(face)
    front = geometry.normal(a, b, c, geometry.source_axis(symmetry, axis))
    geometry.normal(p, q, r, axis)
      == if geometry.is_negated(symmetry, axis) { -front } else { front }
  } by {
    spec from = other.triangle(source)
    spec to = model.triangle(face)
    spec placement = geometry.Placement { symmetry, offset: [0, 0, 0] }
    prove to[0] == placement.apply(from[0])
    prove to[1] == placement.apply(if placement.reverses_corners() { from[2] } else { from[1] })
    prove to[2] == placement.apply(if placement.reverses_corners() { from[1] } else { from[2] })
    geometry.fronts_are_kept(placement, from[0], from[1], from[2], axis)
  }
}

// Counts through the corners of each face in turn.
pub spec fn Mesh.corner(self, n: Int) -> Point? {
  if 0 <= n < 3 * @faces.size { position(@points, @faces[n / 3][n % 3]) } else { none }
}

spec fn position(points: Points, id: PointId) -> Point? {
  if id < points.count() { points.at(id) } else { none }
}

// Builds a mesh in which faces that meet at a position share one point.
pub type Builder { pub readonly mesh: Mesh = Mesh {}, table: Table, expected_faces: Size }
  claim @table.ids_are_below(@mesh.points.count()) and @expected_faces <= max_faces
  claim every point, id in @table.spilled { @mesh.points.has_at(id, point) }

// A hash table of the points, in buckets of eight, which are on average half full at most. Each
// of `hash_bytes` has a byte of the hash of each point in its bucket, or 0 for a vacant slot. So a
// point that's new, as most are, is known to be by reading one word.
type Table {
  hash_bytes: List<u64>,
  ids: List<[PointId; 8]>,
  // A point's first bucket is one of the few that belong to its cell of space. So points that are
  // close share a cache line. If that bucket is full, the others that are tried are anywhere.
  cell_shift: CellShift,
  pending: Pending = Pending {},
  // A file can pick its points' hashes. So a point that finds `max_probes` buckets full goes here,
  // which is slower but can't be crowded.
  spilled: Map<Point, PointId> = Map(),
}
  claim @hash_bytes.size == @ids.size and @hash_bytes.size >= buckets_per_cell
  claim @pending.bucket < @ids.size and @pending.slot < 8

// A vacant slot has the id 0.
spec fn Table.ids_are_below(self, count: Int) -> Bool {
  @pending.id < max(count, 1)
    and (every bucket in 0..@ids.size {
      (count > 0 or @hash_bytes[bucket] == 0)
        and (every slot in 0..8 { @ids[bucket][slot] < max(count, 1) })
    })
}

fn Table.new(buckets: Size, cell_shift: CellShift) -> Table {
  require buckets >= buckets_per_cell
  claim result.ids_are_below(0) and result.spilled.is_empty()

  Table { hash_bytes: List.filled(buckets, 0), ids: List.filled(buckets, [0; 8]), cell_shift }
}

// The latest id isn't stored until its memory has had time to arrive.
type Pending { bucket: Size = 0, slot: Size = 0, id: PointId = 0 }

inline fn Table.store_pending(edit self) { @ids[@pending.bucket][@pending.slot] = @pending.id }

type CellShift = Int where 0 <= it < 64

const buckets_per_cell = 8
const max_probes = 8
const points_per_cell = 16  // At most, on average.

pub fn Builder.new(expected_faces: Size = 0) -> Builder {
  require expected_faces <= max_faces
  claim never panics
  claim result.mesh.faces.is_empty() and result.mesh.points.count() == 0

  var builder = Builder { table: Table.new(2 * buckets_per_cell, 0), expected_faces }
  builder.mesh.faces.reserve(expected_faces)
  builder.mesh.points.narrow.reserve(expected_faces)
  builder
}

// Asks for the memory that adding a point near this one will need.
pub inline fn Builder.prefetch(self, near: Vector) {
  @table.hash_bytes.prefetch(@table.first_of_cell(near))
}

inline fn Table.first_of_cell(self, point: Vector) -> Int {
  claim 0 <= result <= @hash_bytes.size - buckets_per_cell

  Int(hash(cell_of(point, @cell_shift)).mul_high(u64(@hash_bytes.size / buckets_per_cell)))
    * buckets_per_cell
}

inline fn cell_of(point: Vector, shift: CellShift) -> Vector {
  [point[0] >> shift, point[1] >> shift, point[2] >> shift]
}

// Returns the point's id, which is the next unused one if the point is new.
pub inline fn Builder.add_point(edit self, point: Point) -> PointId {
  require @mesh.points.count() < max_points
  claim never panics
  claim @mesh.points.starts_with(old @mesh.points) and @mesh.faces == old @mesh.faces
  claim result <= old @mesh.points.count()
    and @mesh.points.count() == max(old @mesh.points.count(), result + 1)
  claim @mesh.points.at(result) == point

  id = PointId(@mesh.points.count())
  found = @table.find_or_insert(@mesh.points, point, id)
  if found == id {
    @mesh.points.push(point)
    if id >= 4 * @table.hash_bytes.size { @grow() }
  }

  found
}

pub inline fn Builder.add_face(edit self, face: Face) { @mesh.faces.push(face) }

pub fn Builder.add_triangle(edit self, triangle: Triangle) {
  claim if (old @mesh).is_valid_with_few_points() { @mesh.is_valid_with_few_points() }
  claim @mesh.points.starts_with(old @mesh.points)
  claim @mesh.faces.size == old @mesh.faces.size + 1 and (old @mesh.faces).is_prefix_of(@mesh.faces)
  claim @mesh.triangle(@mesh.faces.size - 1) == triangle

  a = @add_point(triangle[0])
  b = @add_point(triangle[1])
  c = @add_point(triangle[2])
  @add_face([a, b, c])
}

pub fn Builder.finish(take self) -> Mesh { take @mesh }

const each_byte: u64 = 0x0101_0101_0101_0101

// Returns the id that the table has for the point, after giving it this one if it had none.
inline fn Table.find_or_insert(edit self, points: Points, point: Point, id: PointId) -> PointId {
  proved require @ids_are_below(points.count())
  proved require every other, known in @spilled { points.has_at(known, other) }
  claim never panics
  claim result == id or (result < points.count() and points.at(result) == point)
  claim @ids_are_below(max(points.count(), result + 1))
  claim every other, known in @spilled {
    points.has_at(known, other) or (known == result and other == point)
  }

  hashed = hash(point)
  byte = max(hashed & 0xff, 1)
  var bucket = @first_of_cell(point) + Int(hashed >> 8) % buckets_per_cell
  for probe in 0..max_probes {
    bytes = @hash_bytes[bucket]
    difference = bytes ^ (byte *% each_byte)
    if (difference -% each_byte) & ~difference & (each_byte << 7) != 0 {
      if @find_in(points, bucket, byte, point) is some(found) { return found }
    }

    used = (bytes.bit_width() + 7) / 8
    if used < 8 {
      @hash_bytes[bucket] = bytes | (byte << (8 * used))
      @store_pending()
      @pending = Pending { bucket, slot: used, id }
      @ids.prefetch(bucket)
      return id
    }

    bucket = if probe == 0 {
      Int(hashed.mul_high(u64(@hash_bytes.size)))
    } else {
      (bucket + 1) % @hash_bytes.size
    }
  }

  @spilled.get_or_insert(point, id)
}

fn Table.find_in(edit self, points: Points, bucket: Size, byte: u64, point: Point) -> PointId? {
  proved require @ids_are_below(points.count()) and bucket < @ids.size and byte > 0
  claim never panics
  claim if result is some(id) { id < points.count() and points.at(id) == point }
  claim @ids_are_below(points.count())

  @store_pending()
  for slot, id in @ids[bucket] {
    if (@hash_bytes[bucket] >> (8 * slot)) & 0xff == byte and points.at(id) == point { return id }
  }

  none
}

// The table goes straight to its expected size, once there are enough points to size the cells by.
fn Builder.grow(edit self) {
  require 4 * @table.hash_bytes.size <= @mesh.points.count() <= max_points
  claim never panics

  var buckets = 4 * @table.hash_bytes.size, shift: CellShift = 0
  if @mesh.points.count() >= sample_size {
    while shift < 62 and sample_size <= points_per_cell * cells_used(@mesh.points, shift + 1) {
      shift += 1
    }

    buckets = max(buckets, @expected_faces / 6)
  }

  @table = Table.new(buckets, shift)
  for id in 0..@mesh.points.count() {
    _ = @table.find_or_insert(@mesh.points, @mesh.points.at(id), PointId(id))
  }
}

const sample_size = 1 << 14

fn cells_used(points: Points, shift: CellShift) -> Size {
  require points.count() >= sample_size

  var cells = List.filled_by(sample_size, id => hash(cell_of(points.at(id), shift)))
  numbers.sort_u64s(edit cells)
  cells.dedup()
  cells.size
}
