// A mesh that's been put in a standard order, with each face linked to those that share its edges.
part linking

import masks
import parallel
import ./bins { Bins }
import ./geometry { Point, Triangle }
import ./mesh { Face, FaceId, Mesh, PointId }
import ./point_list { Points }
import ./point_order

// One side of one face, which runs from a corner to the next: four times the face, plus the corner.
pub type EdgeId = u32

pub inline fn edge_of(face: FaceId, corner: Int) -> EdgeId { 4 * face + u32(corner) }
pub inline fn face_of(edge: EdgeId) -> FaceId { edge / 4 }
pub inline fn corner_of(edge: EdgeId) -> Int { edge % 4 }

pub inline fn next_edge(edge: EdgeId) -> EdgeId {
  if edge % 4 == 2 { edge - 2 } else { edge + 1 }
}

pub inline fn previous_edge(edge: EdgeId) -> EdgeId {
  if edge % 4 == 0 { edge + 2 } else { edge - 1 }
}

// The points are distinct and sorted by position, and the faces are sorted by their points. So the
// order of the input makes no difference, and a patch that's only been moved has its faces in the
// same order as the original.
pub type Surface {
  pub readonly points: Points,
  faces: List<LinkedFace>,
  pub readonly origins: List<FaceId>,  // Each face's position in the mesh that it came from.
}

// All the edges between the same two points form a ring, whichever way they run.
type LinkedFace { corners: Face, next_in_ring: [EdgeId; 3] }

pub fn Surface.face_count(self) -> Size { @faces.size }

pub inline fn Surface.start(self, edge: EdgeId) -> PointId {
  @faces[face_of(edge)].corners[corner_of(edge)]
}

pub inline fn Surface.end(self, edge: EdgeId) -> PointId { @start(next_edge(edge)) }
pub inline fn Surface.apex(self, edge: EdgeId) -> PointId { @start(previous_edge(edge)) }

// Returns the corners of an edge's face, beginning with that edge's.
pub inline fn Surface.triangle(self, edge: EdgeId) -> Triangle {
  [@points.at(@start(edge)), @points.at(@end(edge)), @points.at(@apex(edge))]
}

pub fn Surface.has_repeated_corner(self, face: FaceId) -> Bool {
  [a, b, c] = @faces[face].corners
  a == b or b == c or c == a
}

// An edge nearly always has one neighbor or none. Looking at only the first few keeps the work
// linear even if a million faces share an edge, and can only cost some compression.
const max_neighbors = 7

pub type Neighbors { faces: [LinkedFace], first: EdgeId, current: EdgeId, count: Int = 0 }

// Returns the other edges that join the same two points.
pub inline fn Surface.neighbors(self, edge: EdgeId) -> Neighbors {
  Neighbors { faces: @faces, first: edge, current: edge }
}

pub Neighbors is Iterator {
  inline fn next(edit self) -> EdgeId? {
    following = @faces[face_of(@current)].next_in_ring[corner_of(@current)]
    if following == @first or @count == max_neighbors { return none }
    @current = following
    @count += 1
    following
  }
}
