// Takes a surface apart into loose pieces. A loose piece is two or more faces that are joined by
// shared edges, and share no edge with the rest of the model.
import parallel
import ./face_order { Keyed, face_in }
import ./grouping { Groups }
import ./mesh { FaceId }
import ./surface { EdgeId, Surface, edge_of, face_of }

// Returns the faces of each piece that's the same size as another, since only those can be copies.
pub fn of_shared_size(model: Surface) -> Groups {
  (piece_of, sizes) = number_pieces(model)
  var with_size = Map<u32, Int>()
  for size in sizes {
    if size > 1 { with_size.increment(size) }
  }

  // Grouping needs numbers that are spread out, and an odd factor keeps them all different.
  is_wanted = sizes.map(size => size > 1 and with_size[size] > 1)
  grouping.group(
    model,
    (start, end) => piece_of[start..end].map(piece => piece *% 0x9e37_79b9),
    face => is_wanted[piece_of[face]],
  )
}

// Whether a match might fail to grow over all of the piece, because a face has two corners in one
// place, or an edge has more neighbors than are looked at.
pub fn is_exempt(model: Surface, piece: [Keyed]) -> Bool {
  piece.any(keyed => {
    face = face_in(keyed)
    model.has_repeated_corner(face) or [0, 1, 2].any(k => is_crowded(model, edge_of(face, k)))
  })
}

inline fn is_crowded(model: Surface, edge: EdgeId) -> Bool {
  if model.twin(edge) != surface.unusual { return false }
  var last = edge
  for other in model.neighbors(edge) { last = other }
  model.next_in_ring(last) != edge
}

// Returns the number of each face's piece, and each piece's size. A lone face gets a number too.
fn number_pieces(model: Surface) -> (List<u32>, List<u32>) {
  var numbers = trees(model), sizes = List<u32>()
  for face in 0..numbers.size {
    parent = numbers[face]
    if parent == face { sizes.push(0) }
    number = if parent == face { u32(sizes.size - 1) } else { numbers[parent] }
    numbers[face] = number
    sizes[number] += 1
  }

  (numbers, sizes)
}

// Returns a parent for each face, which is an earlier face of its piece, or itself if it's the
// first. Each core joins the faces within a part, and then one joins the parts.
fn trees(model: Surface) -> List<FaceId> {
  var parents = List.filled(model.face_count(), FaceId(0))
  starts = List.filled_by(part_count + 1, part => part * parents.size / part_count)
  left_over = parallel.map_parts(edit parents, starts, (part, edit own) => {
    join_within(model, FaceId(starts[part]), edit own)
  })

  for pairs in left_over {
    for (face, other) in pairs { join(edit parents, 0, face, other) }
  }

  parents
}

const part_count = 16

// `parents` is for the faces from `first` on. Returns the pairs of neighbors that reach beyond it.
fn join_within(model: Surface, first: FaceId, edit parents: [FaceId]) -> List<(FaceId, FaceId)> {
  var beyond = List<(FaceId, FaceId)>()
  for i in 0..parents.size {
    face = first + u32(i)
    parents[i] = face
    for corner in 0..3 {
      edge = edge_of(face, corner)
      other = face_of(model.next_in_ring(edge))

      // Twins link both ways, so the later joins them. An unusual ring needs each of its links.
      if first <= other < face {
        join(edit parents, first, face, other)
      } else if other < first or model.twin(edge) == surface.unusual {
        beyond.push((face, other))
      }
    }
  }

  beyond
}

inline fn join(edit parents: [FaceId], first: FaceId, face: FaceId, other: FaceId) {
  a = root(edit parents, first, face)
  b = root(edit parents, first, other)
  parents[max(a, b) - first] = min(a, b)
}

// Halves the path as it goes, which keeps the trees shallow.
inline fn root(edit parents: [FaceId], first: FaceId, face: FaceId) -> FaceId {
  var at = face
  while parents[at - first] != at {
    grandparent = parents[parents[at - first] - first]
    parents[at - first] = grandparent
    at = grandparent
  }

  at
}
