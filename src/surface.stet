// A mesh with each face linked to those that share its edges.
part linking

import masks
import parallel
import ./bins { Bins }
import ./face_order { Keyed, Rank }
import ./geometry { Point, Triangle }
import ./mesh { Face, FaceId, Mesh, PointId }
import ./welding

// One side of one face, which runs from a corner to the next: four times the face, plus the corner.
pub type EdgeId = u32

pub inline fn edge_of(face: FaceId, corner: Int) -> EdgeId { 4 * face + u32(corner) }
pub inline fn face_of(edge: EdgeId) -> FaceId { edge / 4 }
pub inline fn corner_of(edge: EdgeId) -> Int { edge % 4 }

pub inline fn next_edge(edge: EdgeId) -> EdgeId {
  if edge % 4 == 2 { edge - 2 } else { edge + 1 }
}

pub inline fn previous_edge(edge: EdgeId) -> EdgeId {
  if edge % 4 == 0 { edge + 2 } else { edge - 1 }
}

// The mesh has the faces that it was given, in their order, and has each point once.
pub type Surface { pub readonly mesh: Mesh, links: List<Links>, keys: face_order.Keys }

// All the edges between the same two points form a ring, whichever way they run. For each of a
// face's edges, this has the next in its ring.
type Links = [EdgeId; 3]

pub fn Surface.new(take model: Mesh) -> Surface {
  var welded = model
  welding.weld(edit welded)
  links = link_rings(welded)
  keys = face_order.Keys.new(welded.points)
  Surface { mesh: welded, links, keys }
}

pub fn Surface.face_count(self) -> Size { @mesh.faces.size }

pub inline fn Surface.point(self, id: PointId) -> Point { @mesh.points.at(id) }

pub inline fn Surface.keyed(self, face: FaceId) -> Keyed { @keys.keyed(@mesh, face) }

// Returns the first in the standard order of `face_at(0)` to `face_at(count - 1)`.
pub inline fn Surface.earliest(self, count: Size, face_at: pure fn(Size) -> FaceId) -> FaceId {
  require count > 0

  var first = @keyed(face_at(0))
  for i in 1..count { first = face_order.earlier(@mesh, first, @keyed(face_at(i))) }
  face_order.face_in(first)
}

// The edge that a face begins with, in the standard order.
pub fn Surface.first_edge(self, face: FaceId) -> EdgeId {
  edge_of(face, face_order.first_corner(@mesh, face))
}

pub inline fn Surface.start(self, edge: EdgeId) -> PointId {
  @mesh.faces[face_of(edge)][corner_of(edge)]
}

pub inline fn Surface.end(self, edge: EdgeId) -> PointId { @start(next_edge(edge)) }
pub inline fn Surface.apex(self, edge: EdgeId) -> PointId { @start(previous_edge(edge)) }

// Returns the corners of an edge's face, beginning with that edge's.
pub inline fn Surface.triangle(self, edge: EdgeId) -> Triangle {
  [@point(@start(edge)), @point(@end(edge)), @point(@apex(edge))]
}

pub fn Surface.has_repeated_corner(self, face: FaceId) -> Bool {
  [a, b, c] = @mesh.faces[face]
  a == b or b == c or c == a
}

// An edge nearly always has one neighbor or none. Looking at only the first few keeps the work
// linear even if a million faces share an edge, and can only cost some compression.
const max_neighbors = 7

pub type Neighbors { links: [Links], first: EdgeId, current: EdgeId, count: Int = 0 }

// Returns the other edges that join the same two points.
pub inline fn Surface.neighbors(self, edge: EdgeId) -> Neighbors {
  Neighbors { links: @links, first: edge, current: edge }
}

pub Neighbors is Iterator {
  inline fn next(edit self) -> EdgeId? {
    following = @links[face_of(@current)][corner_of(@current)]
    if following == @first or @count == max_neighbors { return none }
    @current = following
    @count += 1
    following
  }
}
