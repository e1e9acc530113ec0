import ./geometry { Triangle }
import ./plain/loose_pieces as plain
import ./samples { Near, place, placed }

fn shape_of(triangles: [Triangle]) -> Shape {
  faces = List.filled_by(triangles.size, face => Keyed(face))
  Shape.of(samples.mesh_of(triangles), faces, nth_weights(0))
}

fn Shape.placements_onto(self, other: Shape) -> List<Placement> {
  List.filled_by(96, n => n).filter_map(n => @placement_onto(other, n / 2, n % 2 == 1))
}

test "a copy has its piece's hash, and the placements are those that trying all 96 finds" (
  first: [Near; 3],
  more: List<[Near; 3]>,
  symmetries: [Symmetry; 2],
  is_inside_out: Bool,
) {
  half = samples.crowded([first] + more.first_items(10))
  piece = half + placed(half, place(0, symmetries[0]))
  other =
    placed(piece, place(-1, symmetries[1], is_inside_out)).reversed().map(t => samples.rotated(t))
  (from, to) = (shape_of(piece), shape_of(other))
  expect from.hash == to.hash

  faces = List.filled_by(piece.size, face => face)
  expect from.placements_onto(to)
    == plain.placements(piece + other, faces, faces.map(face => face + piece.size))
}

test "a piece may span the whole grid" (piece: [Triangle; 8], symmetry: Symmetry) {
  placement = place(0, symmetry)
  expect shape_of(piece).placements_onto(shape_of(placed(piece, placement))).has(placement)
}

test "plates that have the same two studs in different places have different hashes" {
  // One stud is at (2, 4), so the plate's own symmetries can't make two of these alike.
  spots = [(4, 2), (12, 14), (14, 12), (2, 12), (12, 2), (4, 14), (14, 4)]
  plates =
    spots.map(spot => samples.sheet(16, 16, (x, y) => Int((x, y) == (2, 4) or (x, y) == spot)))
  expect Set.of(plates.map(plate => shape_of(plate).hash)).size == spots.size
}

test "turning one face over changes the hash" {
  piece = samples.ornament(1, 2)
  [a, b, c] = piece[0]
  expect shape_of(piece[1..] + [[a, c, b]]).hash != shape_of(piece).hash
}
