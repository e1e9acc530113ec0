// A mesh with each face linked to those that share its edges.
part linking

import masks
import parallel
import ./bins { Bins }
import ./face_order { Keyed, Rank }
import ./geometry { Point, Triangle }
import ./mesh { Face, FaceId, Mesh, PointId }
import ./welding

// One side of one face, which runs from a corner to the next: four times the face, plus the corner.
pub type EdgeId = u32

pub inline fn edge_of(face: FaceId, corner: Int) -> EdgeId { 4 * face + u32(corner) }
pub inline fn face_of(edge: EdgeId) -> FaceId { edge / 4 }
pub inline fn corner_of(edge: EdgeId) -> Corner { corner_cycle[edge % 4] }
pub inline fn next_corner(edge: EdgeId) -> Corner { corner_cycle[edge % 4 + 1] }
pub inline fn apex_corner(edge: EdgeId) -> Corner { corner_cycle[edge % 4 + 2] }

pub type Corner = Int where 0 <= it < 3

const corner_cycle: [Corner; 6] = [0, 1, 2, 0, 1, 2]

pub inline fn next_edge(edge: EdgeId) -> EdgeId { (edge & ~3) | u32(next_corner(edge)) }
pub inline fn previous_edge(edge: EdgeId) -> EdgeId { (edge & ~3) | u32(apex_corner(edge)) }

// The mesh has the faces that it was given, in their order, and has each point once.
pub type Surface {
  pub readonly mesh: Mesh,
  pub readonly twins: List<Links>,
  unusual_links: List<Links>,
  keys: face_order.Keys,
}

// All the edges between the same two points form a ring, whichever way they run. For each of a
// face's edges, `twins` has the next in its ring. If the ring has more than two, or two that
// run the same way, `twins` has `unusual` instead. Then the next is in `unusual_links`, which is
// empty if there's no such ring.
pub type Links = [EdgeId; 3]

pub const unusual: EdgeId = u32.max_value()

pub fn Surface.new(take model: Mesh) -> Surface {
  proved require model.is_valid_within_limits()
  claim mesh.has_same_corners(result.mesh, model)

  var welded = model
  welding.weld(edit welded)
  (twins, unusual_links) = link_rings(welded)
  keys = face_order.Keys.new(welded.points)
  Surface { mesh: welded, twins, unusual_links, keys }
}

pub fn Surface.into_mesh(take self) -> Mesh { take @mesh }

pub fn Surface.face_count(self) -> Size { @mesh.faces.size }

pub inline fn Surface.point(self, id: PointId) -> Point { @mesh.points.at(id) }

pub inline fn Surface.keyed(self, face: FaceId) -> Keyed { @keys.keyed(@mesh, face) }

pub inline fn Surface.fine_key(self, face: FaceId) -> u64 { @keys.fine(@mesh, face) }

// Puts the faces in the standard order.
pub fn Surface.sort(self, edit faces: [Keyed]) { @keys.sort(@mesh, edit faces) }

// Returns the first in the standard order of `face_at(0)` to `face_at(count - 1)`.
pub inline fn Surface.earliest(self, count: Size, face_at: pure fn(Size) -> FaceId) -> FaceId {
  require count > 0

  if count < 1 << 14 { return face_order.face_in(@earliest_of(0, count, face_at)) }
  firsts = bins.map_batches(count, (start, end) => @earliest_of(start, end, face_at))
  face_order.face_in(@earliest_of(0, firsts.size, i => face_order.face_in(firsts[i])))
}

inline fn Surface.earliest_of(
  self,
  start: Size,
  end: Size,
  face_at: pure fn(Size) -> FaceId,
) -> Keyed {
  var first = @keyed(face_at(start))
  for i in start + 1..end { first = face_order.earlier(@mesh, first, @keyed(face_at(i))) }
  first
}

// The edge that a face begins with, in the standard order.
pub fn Surface.first_edge(self, face: FaceId) -> EdgeId {
  edge_of(face, face_order.first_corner(@mesh, face))
}

pub inline fn Surface.start(self, edge: EdgeId) -> PointId {
  @mesh.faces[face_of(edge)][corner_of(edge)]
}

pub inline fn Surface.end(self, edge: EdgeId) -> PointId {
  @mesh.faces[face_of(edge)][next_corner(edge)]
}

pub inline fn Surface.apex(self, edge: EdgeId) -> PointId {
  @mesh.faces[face_of(edge)][apex_corner(edge)]
}

// Returns the corners of an edge's face, beginning with that edge's.
pub inline fn Surface.triangle(self, edge: EdgeId) -> Triangle {
  [@point(@start(edge)), @point(@end(edge)), @point(@apex(edge))]
}

pub fn Surface.has_repeated_corner(self, face: FaceId) -> Bool {
  [a, b, c] = @mesh.faces[face]
  a == b or b == c or c == a
}

// Returns the other edge that joins the same points, the edge itself if there's none, or `unusual`.
pub inline fn Surface.twin(self, edge: EdgeId) -> EdgeId { @twins[face_of(edge)][corner_of(edge)] }

pub inline fn Surface.next_in_ring(self, edge: EdgeId) -> EdgeId {
  twin = @twin(edge)
  if twin == unusual { @unusual_links[face_of(edge)][corner_of(edge)] } else { twin }
}

pub inline fn Surface.prefetch(self, edge: EdgeId) {
  @twins.prefetch(face_of(edge))
  @mesh.faces.prefetch(face_of(edge))
}

// An edge nearly always has one neighbor or none. Looking at only the first few keeps the work
// linear even if a million faces share an edge, and can only cost some compression.
pub const max_neighbors = 7

pub type Neighbors { model: read Surface, first: EdgeId, current: EdgeId, count: Int = 0 }

// Returns the other edges that join the same two points.
pub inline fn Surface.neighbors(self, edge: EdgeId) -> Neighbors {
  Neighbors { model: self, first: edge, current: edge }
}

pub Neighbors is Iterator {
  inline fn next(edit self) -> EdgeId? {
    following = @model.next_in_ring(@current)
    if following == @first or @count == max_neighbors { return none }
    @current = following
    @count += 1
    following
  }
}
