// Finds the loose pieces that are copies of one another, by trying every pair in every way.
import ../geometry { Placement, Point, Triangle }
import ../samples

// Positions in the list of triangles, in rising order.
pub type Piece = List<Int>

// Returns each set of two or more pieces that are copies, in order of their first triangles.
pub fn sets_of_copies(triangles: [Triangle]) -> List<List<Piece>> {
  var sets = List<List<Piece>>()
  for piece in pieces_of(triangles) {
    found = sets.find_where(set => not placements(triangles, set[0], piece).is_empty())
    if found is some(index) { sets[index].push(piece) } else { sets.push([piece]) }
  }

  sets.filter(set => set.size > 1)
}

// Returns every placement that takes one piece to the other, in order of their symmetries.
pub fn placements(triangles: [Triangle], from: Piece, to: Piece) -> List<Placement> {
  if from.size != to.size { return [] }
  (source, target) = (from.map(face => triangles[face]), to.map(face => triangles[face]))
  (corners, target_corners) = (corners_of(source).keys(), corners_of(target))
  (lowest, wanted) = (lowest_when_turned(target_corners.keys(), 0), samples.standard(target))

  var found = List<Placement>()
  for symmetry in 0..geometry.symmetry_count {
    start = lowest_when_turned(corners, symmetry)
    for is_inside_out in [false, true] {
      placement = geometry.placement_between(start, lowest, symmetry, is_inside_out)
      if corners.all(
        corner => Point.of(placement.apply(corner)) is some(p) and target_corners.has(p)
      ) and samples.standard(samples.placed(source, placement)) == wanted {
        found.push(placement)
      }
    }
  }

  found
}

fn corners_of(triangles: [Triangle]) -> Set<Point> {
  Set.of(triangles.flat_map(triangle => triangle.list()))
}

fn lowest_when_turned(points: [Point], symmetry: geometry.Symmetry) -> Point {
  points.min_by(point => geometry.turn(symmetry, point)) else panic("a piece has corners")
}

// Leaves out single triangles, and the pieces that are exempt.
pub fn pieces_of(triangles: [Triangle]) -> List<Piece> {
  var on_edge = Map<(Point, Point), List<Int>>()
  for face, triangle in triangles {
    for edge in edges_of(triangle) { on_edge.get_or_insert(edge, []).push(face) }
  }

  var pieces = List<Piece>(), seen = Set<Int>()
  for first in 0..triangles.size {
    var piece = List<Int>(), waiting: List<Int> = [first], is_exempt = false
    while waiting.pop() is some(face) {
      if seen.has(face) { continue }
      seen.add(face)
      piece.push(face)
      for edge in edges_of(triangles[face]) {
        waiting.extend(on_edge[edge])
        if edge.0 == edge.1 or on_edge[edge].size > 8 { is_exempt = true }
      }
    }

    if piece.size > 1 and not is_exempt { pieces.push(piece.sorted()) }
  }

  pieces
}

fn edges_of(triangle: Triangle) -> List<(Point, Point)> {
  [a, b, c] = triangle
  [(a, b), (b, c), (c, a)].map(((p, q)) => if geometry.is_before(p, q) { (p, q) } else { (q, p) })
}
