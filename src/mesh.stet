// A model as a list of points, and a list of faces that refer to them.
import sorted/numbers
import ./geometry { Point, Triangle, Vector }
import ./point_list { Points, hash }

// Points, faces and the three edges of each face are all numbered in 32 bits.
pub const max_faces = 1 << 30
pub const max_points = 3 * max_faces

pub type PointId = u32
pub type FaceId = u32
pub type Face = [PointId; 3]

// Faces may be repeated or have no area, and needn't form a surface.
pub data Mesh { points: Points = Points {}, faces: List<Face> = [] }

pub inline fn Mesh.triangle(self, id: Int) -> Triangle {
  face = @faces[id]
  [@points.at(face[0]), @points.at(face[1]), @points.at(face[2])]
}

// Face for face and corner for corner, the two are in the same places. Their ids may differ.
pub spec fn has_same_corners(model: Mesh, other: Mesh) -> Bool {
  model.faces.size == other.faces.size
    and (every i in 0..model.faces.size {
      every k in 0..3 {
        position(model.points, model.faces[i][k]) == position(other.points, other.faces[i][k])
      }
    })
}

spec fn position(points: Points, id: PointId) -> Point? {
  if id < points.count() { points.at(id) } else { none }
}

// Builds a mesh in which faces that meet at a position share one point.
pub type Builder {
  pub readonly mesh: Mesh = Mesh {},
  // A hash table of the points, in buckets of eight, which are on average half full at most. Each
  // byte of `tags` has a little of a point's hash, or is 0 if its slot is vacant. So a point that's
  // new, as most are, is known to be by reading one word.
  tags: List<u64>,
  ids: List<[PointId; 8]>,
  // A point's first bucket is one of the few that belong to its cell of space. So points that are
  // close share a cache line. If that bucket is full, the others that are tried are anywhere.
  cell_shift: CellShift = 0,
  expected_faces: Size,
  pending: Pending = Pending {},
}

// The latest id isn't stored until its memory has had time to arrive.
type Pending { bucket: Size = 0, slot: Size = 0, id: PointId = 0 }

inline fn Builder.store_pending(edit self) { @ids[@pending.bucket][@pending.slot] = @pending.id }

type CellShift = Int where 0 <= it < 64

const buckets_per_cell = 8
const points_per_cell = 16  // At most, on average.

pub fn Builder.new(expected_faces: Size = 0) -> Builder {
  var builder = Builder { tags: [], ids: [], expected_faces }
  builder.mesh.faces.reserve(expected_faces)
  builder.mesh.points.narrow.reserve(expected_faces)
  builder.resize(2 * buckets_per_cell)
  builder
}

// Asks for the memory that adding a point near this one will need.
pub inline fn Builder.prefetch(self, near: Vector) { @tags.prefetch(@first_of_cell(near)) }

inline fn Builder.first_of_cell(self, point: Vector) -> Int {
  Int(hash(cell_of(point, @cell_shift)).mul_high(u64(@tags.size / buckets_per_cell)))
    * buckets_per_cell
}

inline fn cell_of(point: Vector, shift: CellShift) -> Vector {
  [point[0] >> shift, point[1] >> shift, point[2] >> shift]
}

// Returns the point's id, which is the next unused one if the point is new.
pub inline fn Builder.add_point(edit self, point: Point) -> PointId {
  id = PointId(@mesh.points.count())
  found = @find_or_insert(point, id)
  if found == id {
    @mesh.points.push(point)
    if id >= 4 * @tags.size { @grow() }
  }

  found
}

pub inline fn Builder.add_face(edit self, face: Face) { @mesh.faces.push(face) }

pub fn Builder.add_triangle(edit self, triangle: Triangle) {
  var face = [PointId(0); 3]
  for corner in 0..3 { face[corner] = @add_point(triangle[corner]) }
  @add_face(face)
}

pub fn Builder.finish(take self) -> Mesh { take @mesh }

const each_byte: u64 = 0x0101_0101_0101_0101

// Returns the id that the table has for the point, after giving it this one if it had none.
inline fn Builder.find_or_insert(edit self, point: Point, id: PointId) -> PointId {
  hashed = hash(point)
  tag = max(hashed & 0xff, 1)
  var bucket = @first_of_cell(point) + Int(hashed >> 8) % buckets_per_cell, is_first = true
  loop {
    tags = @tags[bucket]
    difference = tags ^ (tag *% each_byte)
    if (difference -% each_byte) & ~difference & (each_byte << 7) != 0 {
      if @find_in(bucket, tag, point) is some(found) { return found }
    }

    used = (tags.bit_width() + 7) / 8
    if used < 8 {
      @tags[bucket] = tags | (tag << (8 * used))
      @store_pending()
      @pending = Pending { bucket, slot: used, id }
      @ids.prefetch(bucket)
      return id
    }

    bucket = if is_first {
      Int(hashed.mul_high(u64(@tags.size)))
    } else {
      (bucket + 1) % @tags.size
    }

    is_first = false
  }
}

fn Builder.find_in(edit self, bucket: Size, tag: u64, point: Point) -> PointId? {
  @store_pending()
  for slot, id in @ids[bucket] {
    if (@tags[bucket] >> (8 * slot)) & 0xff == tag and @mesh.points.at(id) == point { return id }
  }

  none
}

// The table goes straight to its expected size, once there are enough points to size the cells by.
fn Builder.grow(edit self) {
  if @mesh.points.count() < sample_size { return @resize(4 * @tags.size) }
  @cell_shift = 0
  while @cell_shift < 62 and sample_size <= points_per_cell * @cells_used(@cell_shift + 1) {
    @cell_shift += 1
  }

  @resize(max(4 * @tags.size, @expected_faces / 6))
}

const sample_size = 1 << 14

fn Builder.cells_used(self, shift: CellShift) -> Size {
  var cells = List.filled_by(sample_size, id => hash(cell_of(@mesh.points.at(id), shift)))
  numbers.sort_u64s(edit cells)
  cells.dedup()
  cells.size
}

fn Builder.resize(edit self, buckets: Size) {
  @tags = List.filled(buckets, 0)
  @ids = List.filled(buckets, [0; 8])
  @pending = Pending {}
  for id in 0..@mesh.points.count() { _ = @find_or_insert(@mesh.points.at(id), PointId(id)) }
}
