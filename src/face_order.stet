// The standard order of a model's faces, which doesn't depend on their order in the file.
//
// A face begins at its lowest corner, by x, then y, then z, and faces go in order of their corners.
// The faces stay where the file had them, since neighbors there tend to be close in memory. Only
// the few whose order matters are ever compared.
import parallel
import sorted/numbers
import ./geometry { Point, Triangle, Vector, is_before }
import ./mesh { FaceId, Mesh }
import ./point_list { Points }

pub fn first_corner(model: Mesh, face: FaceId) -> Int {
  [a, b, c] = model.triangle(face)
  if is_lower([b, c, a], [a, b, c]) {
    if is_lower([c, a, b], [b, c, a]) { 2 } else { 1 }
  } else {
    if is_lower([c, a, b], [a, b, c]) { 2 } else { 0 }
  }
}

inline fn is_lower(a: Triangle, b: Triangle) -> Bool {
  if a[0] != b[0] { return is_before(a[0], b[0]) }
  if a[1] != b[1] { is_before(a[1], b[1]) } else { is_before(a[2], b[2]) }
}

// All that decides a face's place in the order.
pub type Rank { corners: Triangle, pub readonly face: FaceId }

pub fn Rank.of(model: Mesh, face: FaceId) -> Rank {
  corners = model.triangle(face)
  first = first_corner(model, face)
  Rank { corners: [corners[first], corners[(first + 1) % 3], corners[(first + 2) % 3]], face }
}

pub fn Rank.is_before(self, other: Rank) -> Bool {
  if @corners == other.corners { @face < other.face } else { is_lower(@corners, other.corners) }
}

// A face in the low half, and its key in the high half. A lower key means an earlier face.
pub type Keyed = u64

pub inline fn face_in(keyed: Keyed) -> FaceId { u32.wrap(keyed) }
pub inline fn is_tied(a: Keyed, b: Keyed) -> Bool { (a ^ b) >> 32 == 0 }

// A point's fine key is its place in the box around all of them, with the bits of x, y and z end to
// end as far as 64 will hold them. Its key is the high half of that. A face has its lowest
// corner's.
pub type Keys { of_points: List<u32>, low: Vector, dropped: [Shift; 3], shifts: [Shift; 3] }

pub fn Keys.new(points: Points) -> Keys {
  (low, high) = points.bounds()
  var keys = Keys { of_points: [], low, dropped: [0; 3], shifts: [0; 3] }, room = 64
  for axis in 0..3 {
    width = u64(high[axis] - low[axis]).bit_width()
    keys.dropped[axis] = max(width - room, 0)
    room = max(room - width, 0)
    keys.shifts[axis] = room % 64
  }

  of_points = parallel.filled_by(points.count(), id => u32(keys.of_point(points.at(id)) >> 32))
  keys.of_points = of_points
  keys
}

inline fn Keys.of_point(self, point: Point) -> u64 {
  var key = u64(0)
  for axis in 0..3 {
    key |= u64(point[axis] - @low[axis]) >> @dropped[axis] <<% @shifts[axis]
  }

  key
}

pub inline fn Keys.fine(self, model: Mesh, face: FaceId) -> u64 {
  [a, b, c] = model.faces[face]
  points = model.points
  min(@of_point(points.at(a)), min(@of_point(points.at(b)), @of_point(points.at(c))))
}

type Shift = Int where 0 <= it < 64

pub inline fn Keys.keyed(self, model: Mesh, face: FaceId) -> Keyed {
  [a, b, c] = model.faces[face]
  (u64(min(@of_points[a], min(@of_points[b], @of_points[c]))) << 32) | u64(face)
}

inline fn is_earlier(model: Mesh, a: Keyed, b: Keyed) -> Bool {
  if is_tied(a, b) { is_earlier_face(model, face_in(a), face_in(b)) } else { a < b }
}

pub fn is_earlier_face(model: Mesh, a: FaceId, b: FaceId) -> Bool {
  Rank.of(model, a).is_before(Rank.of(model, b))
}

pub inline fn earlier(model: Mesh, a: Keyed, b: Keyed) -> Keyed {
  if is_earlier(model, b, a) { b } else { a }
}

// Puts the faces in the standard order.
pub fn Keys.sort(self, model: Mesh, edit faces: [Keyed]) {
  numbers.sort_u64s(edit faces)

  // Faces whose keys tie are given the rest of their fine keys. That's done in stages for all of
  // them, so that their cache misses overlap.
  var tied = List<Keyed>(), ties = List<(Size, Size)>()
  for_each_tie(faces, (start, end) => ties.push((start, end)))
  for (start, end) in ties { tied.extend(faces[start..end]) }
  for keyed in tied { model.faces.prefetch(face_in(keyed)) }
  for keyed in tied {
    for point in model.faces[face_in(keyed)] { model.points.prefetch(point) }
  }

  for edit keyed in tied { keyed = rekeyed(keyed, @fine(model, face_in(keyed)) <<% 32) }

  var at = 0
  for (start, end) in ties {
    edit run = tied[at..at + end - start]
    run.sort()
    for i, keyed in run { faces[start + i] = rekeyed(keyed, faces[start + i]) }
    for_each_tie(run, (from, to) => sort_by_rank(model, edit faces[start + from..start + to]))
    at += run.size
  }
}

// Returns the face with the key in the other's high half.
inline fn rekeyed(face: Keyed, other: u64) -> Keyed { (other >> 32 << 32) | u64(face_in(face)) }

// Visits the range of each run of two or more faces that have one key.
inline fn for_each_tie(faces: [Keyed], visit: fn(Size, Size)) {
  var start = 0
  for end in 1..=faces.size {
    if end < faces.size and is_tied(faces[end], faces[start]) { continue }
    if end - start > 1 { visit(start, end) }
    start = end
  }
}

fn sort_by_rank(model: Mesh, edit faces: [Keyed]) {
  var ranks = faces.map(keyed => Rank.of(model, face_in(keyed)))
  ranks.sort_with((a, b) => a.is_before(b))
  for i, rank in ranks { faces[i] = rekeyed(u64(rank.face), faces[i]) }
}
