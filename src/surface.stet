// A mesh that's been put in a standard order, with each face linked to those that share its edges.
import parallel
import ./geometry { Point, Triangle }
import ./mesh { Face, FaceId, Mesh, PointId }
import ./point_list { Points }
import ./point_order

// One side of one face, which runs from a corner to the next: four times the face, plus the corner.
pub type EdgeId = u32

pub inline fn edge_of(face: FaceId, corner: Int) -> EdgeId { 4 * face + u32(corner) }
pub inline fn face_of(edge: EdgeId) -> FaceId { edge / 4 }
pub inline fn corner_of(edge: EdgeId) -> Int { edge % 4 }

pub inline fn next_edge(edge: EdgeId) -> EdgeId {
  if edge % 4 == 2 { edge - 2 } else { edge + 1 }
}

pub inline fn previous_edge(edge: EdgeId) -> EdgeId {
  if edge % 4 == 0 { edge + 2 } else { edge - 1 }
}

// The points are distinct and sorted by position, and the faces are sorted by their points. So the
// order of the input makes no difference, and a patch that's only been moved has its faces in the
// same order as the original.
pub type Surface {
  pub readonly points: Points,
  faces: List<LinkedFace>,
  pub readonly origins: List<FaceId>,  // Each face's position in the mesh that it came from.
}

// All the edges between the same two points form a ring, whichever way they run.
type LinkedFace { corners: Face, next_in_ring: [EdgeId; 3] }

pub fn Surface.new(model: Mesh) -> Surface {
  (points, point_ids) = point_order.distinct(model.points)
  var numbered = parallel.filled_by(model.faces.size, id => {
    face = model.faces[id]
    (lowest_rotation([point_ids[face[0]], point_ids[face[1]], point_ids[face[2]]]), FaceId(id))
  })

  parallel.sort_with(edit numbered, (a, b) => is_lower(a.0, b.0))
  var faces = numbered.map(((corners, _)) => LinkedFace { corners, next_in_ring: [0; 3] })
  origins = numbered.map(((_, origin)) => origin)
  link_rings(edit faces, points.count())
  Surface { points, faces, origins }
}

pub fn Surface.face_count(self) -> Size { @faces.size }

pub inline fn Surface.start(self, edge: EdgeId) -> PointId {
  @faces[face_of(edge)].corners[corner_of(edge)]
}

pub inline fn Surface.end(self, edge: EdgeId) -> PointId { @start(next_edge(edge)) }
pub inline fn Surface.apex(self, edge: EdgeId) -> PointId { @start(previous_edge(edge)) }

// Returns the corners of an edge's face, beginning with that edge's.
pub inline fn Surface.triangle(self, edge: EdgeId) -> Triangle {
  [@points.at(@start(edge)), @points.at(@end(edge)), @points.at(@apex(edge))]
}

pub fn Surface.has_repeated_corner(self, face: FaceId) -> Bool {
  [a, b, c] = @faces[face].corners
  a == b or b == c or c == a
}

// An edge nearly always has one neighbor or none. Looking at only the first few keeps the work
// linear even if a million faces share an edge, and can only cost some compression.
const max_neighbors = 7

pub type Neighbors { faces: [LinkedFace], first: EdgeId, current: EdgeId, count: Int = 0 }

// Returns the other edges that join the same two points.
pub inline fn Surface.neighbors(self, edge: EdgeId) -> Neighbors {
  Neighbors { faces: @faces, first: edge, current: edge }
}

pub Neighbors is Iterator {
  inline fn next(edit self) -> EdgeId? {
    following = @faces[face_of(@current)].next_in_ring[corner_of(@current)]
    if following == @first or @count == max_neighbors { return none }
    @current = following
    @count += 1
    following
  }
}

fn lowest_rotation(face: Face) -> Face {
  var lowest = face
  for rotation in [[face[1], face[2], face[0]], [face[2], face[0], face[1]]] {
    if is_lower(rotation, lowest) { lowest = rotation }
  }

  lowest
}

inline fn is_lower(a: Face, b: Face) -> Bool {
  if a[0] != b[0] { a[0] < b[0] } else if a[1] != b[1] { a[1] < b[1] } else { a[2] < b[2] }
}

// Groups the edges by their lower point with a counting sort, and then sorts each small group by
// the higher point, which brings each ring's edges together.
fn link_rings(edit faces: [LinkedFace], point_count: Size) {
  var group_ends = List.filled(point_count, u32(0))
  for_each_edge(faces, (_, lower, _) => { group_ends[lower] += 1 })

  var total = u32(0)
  for edit end in group_ends { total += replace(edit end, total) }

  // An entry has the higher point in its high half, and the edge in its low half.
  var entries = List.filled(total, u64(0))
  for_each_edge(faces, (edge, lower, higher) => {
    entries[group_ends[lower]] = (u64(higher) << 32) | u64(edge)
    group_ends[lower] += 1
  })

  var start = 0
  for end in group_ends {
    entries[start..end].sort()
    link_group(edit faces, entries[start..end])
    start = end
  }
}

inline fn for_each_edge(faces: [LinkedFace], visit: fn(EdgeId, PointId, PointId)) {
  for id, face in faces {
    for corner in 0..3 {
      (a, b) = (face.corners[corner], face.corners[(corner + 1) % 3])
      visit(edge_of(FaceId(id), corner), min(a, b), max(a, b))
    }
  }
}

fn link_group(edit faces: [LinkedFace], entries: [u64]) {
  var ring_start = 0
  for i, entry in entries {
    is_last = i + 1 == entries.size or entries[i + 1] >> 32 != entry >> 32
    edge = u32.wrap(entry)
    following = entries[if is_last { ring_start } else { i + 1 }]
    faces[face_of(edge)].next_in_ring[corner_of(edge)] = u32.wrap(following)
    if is_last { ring_start = i + 1 }
  }
}
