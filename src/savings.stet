// Estimates whether a copy would take less room than its faces would as differences.
//
// A smooth or flat surface is full of small patches that match by chance. Its faces cost a bit or
// two each, so recording those patches would make the file several times larger.
import parallel
import ./geometry { Vector, minus, plus }
import ./growth { Match }
import ./mesh { FaceId }
import ./surface { Surface, edge_of, face_of }

// Roughly what a copy costs, as measured on sample models: a placement and a patch, and for each
// edge that's cut, a rim in the stored faces and a share of a run.
const bits_per_copy = 64
const bits_per_cut_edge = 4

// A point is shared by about two faces, and each face has three estimates of it.
const shares_per_point = 6

pub type Estimates { shares: List<u16> }

// A face's share is the size of the differences that would lead to it from each of its neighbors.
pub fn Estimates.new(model: Surface) -> Estimates {
  shares = parallel.filled_by(model.face_count(), face => {
    var bits = 0
    for corner in 0..3 {
      edge = edge_of(FaceId(face), corner)
      [from, to, apex] = model.triangle(edge)
      other = model.neighbors(edge).first() else continue
      bits += bits_for(minus(plus(apex, model.point(model.apex(other))), plus(from, to)))
    }

    u16(bits)
  })

  Estimates { shares }
}

fn bits_for(difference: Vector) -> Int {
  difference.sum(component => if component == 0 { 0 } else { u64(component.abs()).bit_width() + 1 })
}

pub fn Estimates.saves_room(self, found: Match) -> Bool {
  stored_bits = found.pairs.sum(pair => Int(@shares[face_of(pair.target)])) / shares_per_point
  stored_bits >= bits_per_copy + bits_per_cut_edge * found.cut_edges
}
