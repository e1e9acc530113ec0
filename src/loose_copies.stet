// Finds every loose piece that's an exact copy of another, without comparing pairs of pieces.
import parallel
import ./face_order { Keyed, face_in }
import ./geometry { Placement, Symmetry }
import ./growth { Match, Pair, Remaining, Seed }
import ./loose_pieces
import ./shapes { Shape, Weights }
import ./surface { Surface, edge_of }
import ./trials

// Of each set of copies, the earliest is the patch, and each of the others is passed to `keep` as a
// match for all of it. Returns how many pairs of faces were grown over.
//
// A piece is only tried against the first that has its hash. A file can pick its hashes, so the
// pieces that don't match are hashed again with other weights. Copies always have one hash, and so
// they stay together from round to round.
pub fn find(model: Surface, weights_for: fn(Size) -> Weights, keep: fn(take Match)) -> Int {
  pieces = loose_pieces.of_shared_size(model)
  var waiting = parallel.filter(
    List.filled_by(pieces.count(), piece => piece),
    piece => not loose_pieces.is_exempt(model, pieces.get(piece)),
  )

  var matcher = Matcher { remaining: Remaining.new(model) }, round = 0
  while not waiting.is_empty() {
    weights = weights_for(round)
    hashed = parallel.map(waiting, piece => Shape.of(model.mesh, pieces.get(piece), weights))
    var first_with = Map<(Size, u64), Size>(), unmatched = List<Int>()
    for i, piece in waiting {
      first = copy first_with.get_or_insert((pieces.size(piece), hashed[i].hash), i)
      if first == i { continue }
      from = Piece { faces: pieces.get(waiting[first]), shape: hashed[first] }
      to = Piece { faces: pieces.get(piece), shape: hashed[i] }
      match take matcher.whole(model, from, to) {
        some(found) => keep(found)
        none => unmatched.push(piece)
      }
    }

    waiting = unmatched
    round += 1
  }

  matcher.work
}

type Piece { faces: [Keyed], shape: Shape }

// Each symmetry, and whether the copy is inside out.
const plainest_first: List<(Symmetry, Bool)> = List
  .filled_by(2 * geometry.symmetry_count, n => (Symmetry(n / 2), n % 2 == 1))
  .sorted_by(((symmetry, is_inside_out)) => trials.oddness(Placement {
    symmetry,
    offset: [0, 0, 0],
    is_inside_out,
  }))

type Matcher { remaining: Remaining, work: Int = 0 }

// Returns the match for the plainest placement that takes all of one piece to the other.
fn Matcher.whole(edit self, model: Surface, from: Piece, to: Piece) -> Match? {
  require from.faces.size == to.faces.size

  var found = Match {}
  for (symmetry, is_inside_out) in plainest_first {
    placement = from.shape.placement_onto(to.shape, symmetry, is_inside_out) else continue
    seed = seed_between(model, from.faces, to.faces, placement) else continue
    @remaining.grow(model, seed, edit found)
    @work += found.pairs.size
    if found.pairs.size == to.faces.size { return found }
  }

  none
}

// Looks in one piece for where the placement takes a face of the other.
fn seed_between(model: Surface, from: [Keyed], to: [Keyed], placement: Placement) -> Seed? {
  source = edge_of(face_in(from[0]), 0)
  [a, b, c] = model.triangle(source)
  (start, end) = if placement.reverses_corners() { (b, a) } else { (a, b) }
  wanted = [placement.apply(start), placement.apply(end), placement.apply(c)]
  for keyed in to {
    for corner in 0..3 {
      target = edge_of(face_in(keyed), corner)
      if model.triangle(target) == wanted {
        return Seed { pair: Pair { source, target }, placement }
      }
    }
  }

  none
}
