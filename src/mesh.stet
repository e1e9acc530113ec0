// A model as a list of points, and a list of faces that refer to them.
import hint
import ./geometry { Point, Triangle, Vector, minus }
import ./point_list { Points, hash }

// Points, faces and the three edges of each face are all numbered in 32 bits.
pub const max_faces = 1 << 30
pub const max_points = 3 * max_faces

pub type PointId = u32
pub type FaceId = u32
pub type Face = [PointId; 3]

// Faces may be repeated or have no area, and needn't form a surface.
pub data Mesh { points: Points = Points {}, faces: List<Face> = [] }

pub inline fn Mesh.triangle(self, id: Int) -> Triangle {
  face = @faces[id]
  [@points.at(face[0]), @points.at(face[1]), @points.at(face[2])]
}

// Builds a mesh in which faces that meet at a position share one point.
pub type Builder {
  pub readonly mesh: Mesh = Mesh {},
  // A hash table of the points, in buckets of eight, which are on average half full at most. Each
  // byte of `tags` has a little of a point's hash, or is 0 if its slot is vacant. So a point that's
  // new, as most are, is known to be by reading one word.
  tags: List<u64>,
  ids: List<[PointId; 8]>,
  // A point's first bucket is one of the few that belong to its cell of space. So points that are
  // close share a cache line. If that bucket is full, the others that are tried are anywhere.
  cell_shift: CellShift = 0,
  expected_faces: Size,
}

type CellShift = Int where 0 <= it < 64

const buckets_per_cell = 8

pub fn Builder.new(expected_faces: Size = 0) -> Builder {
  var builder = Builder { tags: [], ids: [], expected_faces }
  builder.mesh.faces.reserve(expected_faces)
  builder.mesh.points.narrow.reserve(expected_faces)
  builder.resize(2 * buckets_per_cell)
  builder
}

// Asks for the memory that adding a point near this one will need.
pub inline fn Builder.prefetch(self, near: Vector) { @tags.prefetch(@first_of_cell(near)) }

inline fn Builder.first_of_cell(self, point: Vector) -> Int {
  cell = [point[0] >> @cell_shift, point[1] >> @cell_shift, point[2] >> @cell_shift]
  Int(hash(cell).mul_high(u64(@tags.size / buckets_per_cell))) * buckets_per_cell
}

// Returns the point's id, which is the next unused one if the point is new.
pub inline fn Builder.add_point(edit self, point: Point) -> PointId {
  id = PointId(@mesh.points.count())
  found = @find_or_insert(point, id)
  if found == id {
    @mesh.points.push(point)
    if id >= 4 * @tags.size { @grow() }
  }

  found
}

pub inline fn Builder.add_face(edit self, face: Face) { @mesh.faces.push(face) }

pub fn Builder.add_triangle(edit self, triangle: Triangle) {
  var face = [PointId(0); 3]
  for corner in 0..3 { face[corner] = @add_point(triangle[corner]) }
  @add_face(face)
}

pub fn Builder.finish(take self) -> Mesh { take @mesh }

const each_byte: u64 = 0x0101_0101_0101_0101

// Returns the id that the table has for the point, after giving it this one if it had none.
inline fn Builder.find_or_insert(edit self, point: Point, id: PointId) -> PointId {
  hashed = hash(point)
  tag = max(hashed & 0xff, 1)
  var bucket = @first_of_cell(point) + Int(hashed >> 8) % buckets_per_cell, is_first = true
  loop {
    tags = @tags[bucket]
    difference = tags ^ (tag *% each_byte)
    if (difference -% each_byte) & ~difference & (each_byte << 7) != 0 {
      if @find_in(bucket, tag, point) is some(found) { return found }
    }

    used = (tags.bit_width() + 7) / 8
    if used < 8 {
      @tags[bucket] = tags | (tag << (8 * used))
      @ids.prefetch(bucket)
      @ids[bucket][used] = id
      return id
    }

    bucket = if is_first {
      Int(hashed.mul_high(u64(@tags.size)))
    } else {
      (bucket + 1) % @tags.size
    }

    is_first = false
  }
}

fn Builder.find_in(self, bucket: Size, tag: u64, point: Point) -> PointId? {
  hint.no_inline()
  for slot, id in @ids[bucket] {
    if (@tags[bucket] >> (8 * slot)) & 0xff == tag and @mesh.points.at(id) == point { return id }
  }

  none
}

// The table goes straight to its expected size, once there are enough points to size the cells by.
fn Builder.grow(edit self) {
  hint.no_inline()
  count = @mesh.points.count()
  steps = List.filled_by(min(count - 1, 1023), i => {
    minus(@mesh.points.at(count - 1 - i), @mesh.points.at(count - 2 - i)).map(n => n.abs()).max()
      else 0
  })

  @cell_shift = u64(steps.sorted()[steps.size / 2]).bit_width() + 1
  @resize(max(4 * @tags.size, if count < 1024 { 0 } else { @expected_faces / 6 }))
}

fn Builder.resize(edit self, buckets: Size) {
  @tags = List.filled(buckets, 0)
  @ids = List.filled(buckets, [0; 8])
  for id in 0..@mesh.points.count() { _ = @find_or_insert(@mesh.points.at(id), PointId(id)) }
}
