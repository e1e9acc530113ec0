// Grows a pair of matching faces into a pair of matching patches.
import ../geometry { Placement, Symmetry, Vector, minus, placement_between, symmetry_count, turn }
import ./mesh { FaceId }
import ./surface { EdgeId, Surface, edge_of, face_of, next_edge, previous_edge }

// Two faces that match, each given by an edge. The source edge lands on the target edge, and runs
// against it if the placement reverses corners.
pub data Pair { source: EdgeId, target: EdgeId }

pub data Seed { pair: Pair, placement: Placement }

// Adds a seed for each way to lay one face exactly on the other.
pub fn add_seeds(model: Surface, source_face: FaceId, target_face: FaceId, edit seeds: List<Seed>) {
  source = edge_of(source_face, 0)
  [a, b, c] = model.triangle(source)
  for corner in 0..3 {
    target = edge_of(target_face, corner)
    [p, q, r] = model.triangle(target)
    for is_reversed in [false, true] {
      (first, second) = if is_reversed { (q, p) } else { (p, q) }
      from = [minus(b, a), minus(c, a)]
      to = [minus(second, first), minus(r, first)]
      for_each_symmetry_between(from, to, symmetry => {
        is_inside_out = is_reversed != geometry.is_mirror(symmetry)
        placement = placement_between(a, first, symmetry, is_inside_out)
        seeds.push(Seed { pair: Pair { source, target }, placement })
      })
    }
  }
}

// A patch and its copy. No face is in it twice, as a source or a target.
pub data Match {
  placement: Placement = Placement { symmetry: geometry.unturned, offset: [0, 0, 0] },
  pairs: List<Pair> = [],  // The seed's pair comes first.
  cut_edges: Int = 0,      // How many edges join the copy to faces that would remain.
}

// A face is only a source or a target while a match is being grown.
type State = remaining | source | target | removed

// The faces that haven't been replaced by copies. Only they can be in a match, which is what keeps
// a face from being produced twice, or from being a copy of itself by way of others.
pub type Remaining { states: List<State> }

pub fn Remaining.new(model: Surface) -> Remaining {
  Remaining { states: List.filled(model.face_count(), State.remaining) }
}

pub inline fn Remaining.has(self, face: FaceId) -> Bool { @states[face] == :remaining }

pub fn Remaining.flags(self) -> List<Bool> { @states.map(state => state == :remaining) }

pub fn Remaining.remove_targets(edit self, found: Match) {
  for pair in found.pairs {
    if not @has(face_of(pair.target)) { panic("a face would be produced twice") }
    @states[face_of(pair.target)] = :removed
  }
}

// Replaces `grown` with a match that has the seed and can't be extended across any edge. It grows
// breadth first, so that a patch and its copy get equal shares where they run into each other.
pub fn Remaining.grow(edit self, model: Surface, seed: Seed, edit grown: Match) {
  require @has(face_of(seed.pair.source)) and @has(face_of(seed.pair.target))
  require face_of(seed.pair.source) != face_of(seed.pair.target)

  grown.placement = seed.placement
  grown.pairs.clear()
  @add(seed.pair, edit grown)

  is_reversed = seed.placement.reverses_corners()
  var done = 0
  while done < grown.pairs.size {
    var pair = copy grown.pairs[done]
    for _ in 0..3 {
      @cross(model, pair, edit grown)
      pair.source = next_edge(pair.source)
      pair.target = if is_reversed { previous_edge(pair.target) } else { next_edge(pair.target) }
    }

    done += 1
  }

  grown.cut_edges = grown.pairs.sum(pair => @edges_to_others(model, face_of(pair.target)))
  for pair in grown.pairs {
    @states[face_of(pair.source)] = :remaining
    @states[face_of(pair.target)] = :remaining
  }
}

// Adds the faces that match beyond a pair of edges.
inline fn Remaining.cross(edit self, model: Surface, edges: Pair, edit grown: Match) {
  for source in model.neighbors(edges.source) {
    if not @has(face_of(source)) { continue }

    // Two corners are on the shared edge, and so are already known to match.
    apex = grown.placement.apply(model.points[model.apex(source)])
    is_along = model.start(source) == model.start(edges.source)
    for target in model.neighbors(edges.target) {
      if not @has(face_of(target)) or face_of(target) == face_of(source) { continue }
      if is_along != (model.start(target) == model.start(edges.target)) { continue }
      if model.points[model.apex(target)] == apex {
        @add(Pair { source, target }, edit grown)
        break
      }
    }
  }
}

inline fn Remaining.add(edit self, pair: Pair, edit grown: Match) {
  @states[face_of(pair.source)] = :source
  @states[face_of(pair.target)] = :target
  grown.pairs.push(pair)
}

// Counts the face's neighbors that are neither targets nor removed.
fn Remaining.edges_to_others(self, model: Surface, face: FaceId) -> Int {
  var count = 0
  for corner in 0..3 {
    for other in model.neighbors(edge_of(face, corner)) {
      count += Int(@states[face_of(other)] is :remaining | :source)
    }
  }

  count
}

// Visits each symmetry that takes both of the `from` vectors to the `to` vectors.
inline fn for_each_symmetry_between(from: [Vector; 2], to: [Vector; 2], visit: fn(Symmetry)) {
  for first in 0..symmetry_count by 8 {
    // Most axis orders can be ruled out before any signs are tried.
    reordered = turn(first, from[0])
    if [0, 1, 2].any(axis => reordered[axis].abs() != to[0][axis].abs()) { continue }
    for symmetry in first..first + 8 {
      if turn(symmetry, from[0]) == to[0] and turn(symmetry, from[1]) == to[1] { visit(symmetry) }
    }
  }
}
