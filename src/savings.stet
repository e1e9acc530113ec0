// Estimates whether a copy would take less room than its faces would as differences.
//
// A smooth or flat surface is full of small patches that match by chance. Its faces cost a bit or
// two each, so recording those patches would make the file several times larger.
import ./geometry { Vector, minus, plus }
import ./growth { Match }
import ./mesh { FaceId }
import ./surface { Surface, edge_of, face_of }

// Roughly what a copy costs, as measured on sample models: a placement and a patch, and for each
// edge that's cut, a rim in the stored faces and a share of a run.
const bits_per_copy = 64
const bits_per_cut_edge = 4

// A point is shared by about two faces, and each face has three estimates of it.
const shares_per_point = 6

pub fn saves_room(model: Surface, found: Match) -> Bool {
  var needed = shares_per_point * (bits_per_copy + bits_per_cut_edge * found.cut_edges)
  for pair in found.pairs {
    needed -= share(model, face_of(pair.target))
    if needed <= 0 { return true }
  }

  false
}

// Whether a single face might pay for a copy. With 32-bit coordinates its share is at most 9 * 35.
pub fn could_save_on_one_face(model: Surface) -> Bool { not model.mesh.points.are_narrow() }

// A face's share is the size of the differences that would lead to it from each of its neighbors.
inline fn share(model: Surface, face: FaceId) -> Int {
  corners = model.mesh.triangle(face)
  var bits = 0
  for corner in 0..3 {
    edge = edge_of(face, corner)
    other = model.next_in_ring(edge)
    if other == edge { continue }
    apexes = plus(corners[(corner + 2) % 3], model.point(model.apex(other)))
    bits += bits_for(minus(apexes, plus(corners[corner], corners[(corner + 1) % 3])))
  }

  bits
}

inline fn bits_for(difference: Vector) -> Int {
  var bits = 0
  for axis in 0..3 { bits += (2 * u64(difference[axis].abs())).bit_width() }
  bits
}
