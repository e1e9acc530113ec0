// A model as a list of points, and a list of faces that refer to them.
import splitmix
import ../geometry { Point, Triangle, Vector }

// Points, faces and the three edges of each face are all numbered in 32 bits.
pub const max_faces = 1 << 30
pub const max_points = 3 * max_faces

pub type PointId = u32
pub type FaceId = u32
pub type Face = [PointId; 3]

// Faces may be repeated or have no area, and needn't form a surface.
pub data Mesh { points: List<Point> = [], faces: List<Face> = [] }

pub inline fn Mesh.triangle(self, id: Int) -> Triangle {
  face = @faces[id]
  [@points[face[0]], @points[face[1]], @points[face[2]]]
}

// `image` is where the axes put the point (1, 2, 3).
pub fn Mesh.in_axes(self, image: Vector) -> Mesh {
  [x, y, z] = image
  (a, b, c) = (x.abs() - 1, y.abs() - 1, z.abs() - 1)
  points =
    @points.map(point => Point([x.sign() * point[a], y.sign() * point[b], z.sign() * point[c]]))

  // Each minus is a mirror, and so is each pair of axes that's out of order. Two cancel out.
  mirrors = image.count(n => n < 0) + Int(a > b) + Int(a > c) + Int(b > c)
  faces = @faces.map(face => if mirrors % 2 == 1 { [face[0], face[2], face[1]] } else { face })
  Mesh { points, faces }
}

// Builds a mesh in which faces that meet at a position share one point.
pub type Builder {
  pub readonly mesh: Mesh = Mesh {},
  // A hash table of the points' ids, with linear probing. It's never more than half full.
  slots: List<PointId> = List.filled(16, vacant),
}

const vacant: PointId = u32.max_value()

pub fn Builder.new() -> Builder { Builder {} }

// Returns the point's id, which is the next unused one if the point is new.
pub fn Builder.add_point(edit self, point: Point) -> PointId {
  slot = @slot_for(point)
  if @slots[slot] != vacant { return @slots[slot] }

  id = u32(@mesh.points.size)
  @mesh.points.push(point)
  @slots[slot] = id
  if 2 * @mesh.points.size > @slots.size { @grow() }
  id
}

pub fn Builder.add_face(edit self, face: Face) { @mesh.faces.push(face) }

pub fn Builder.add_triangle(edit self, triangle: Triangle) {
  face = [@add_point(triangle[0]), @add_point(triangle[1]), @add_point(triangle[2])]
  @add_face(face)
}

pub fn Builder.finish(take self) -> Mesh { take @mesh }

// Returns the slot that holds the point's id, or else the vacant one where it belongs.
fn Builder.slot_for(self, point: Point) -> Int {
  mask = @slots.size - 1
  var slot = hash(point) & mask
  while @slots[slot] != vacant and @mesh.points[@slots[slot]] != point { slot = (slot + 1) & mask }
  slot
}

fn Builder.grow(edit self) {
  @slots = List.filled(4 * @slots.size, vacant)
  mask = @slots.size - 1
  for id, point in @mesh.points {
    var slot = hash(point) & mask
    while @slots[slot] != vacant { slot = (slot + 1) & mask }
    @slots[slot] = u32(id)
  }
}

fn hash(point: Point) -> Int {
  var state = u64(0)
  for coordinate in point { state = splitmix.mix(state +% u64.wrap(coordinate)) }
  Int.wrap(state)
}
