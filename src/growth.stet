// Grows a pair of matching faces into a pair of matching patches.
import ./bins
import ./geometry { Placement, Vector, minus, placement_between }
import ./mesh { Face, FaceId }
import ./point_list { Mover, NarrowPoint }
import ./surface {
  EdgeId, Links, Surface, apex_corner, face_of, next_corner, next_edge, previous_edge,
}

// Two faces that match, each given by an edge. The source edge lands on the target edge, and runs
// against it if the placement reverses corners.
pub data Pair { source: EdgeId, target: EdgeId }

pub data Seed { pair: Pair, placement: Placement }

// Adds a seed for each way to lay one face exactly on the other.
pub fn add_seeds(model: Surface, source_face: FaceId, target_face: FaceId, edit seeds: List<Seed>) {
  source = model.first_edge(source_face)
  [a, b, c] = model.triangle(source)
  from = [minus(b, a), minus(c, a)]
  lengths = (length(from[0]), length(from[1]))
  var target = model.first_edge(target_face)
  for _ in 0..3 {
    [p, q, r] = model.triangle(target)
    if length(minus(q, p)) == lengths.0 {
      for is_reversed in [false, true] {
        (first, second) = if is_reversed { (q, p) } else { (p, q) }
        to = [minus(second, first), minus(r, first)]
        if length(to[1]) != lengths.1 { continue }
        geometry.for_each_symmetry_between(from, to, symmetry => {
          is_inside_out = is_reversed != geometry.is_mirror(symmetry)
          placement = placement_between(a, first, symmetry, is_inside_out)
          seeds.push(Seed { pair: Pair { source, target }, placement })
        })
      }
    }

    target = next_edge(target)
  }
}

// No symmetry changes this.
inline fn length(v: Vector) -> Int { v[0].abs() + v[1].abs() + v[2].abs() }

// A patch and its copy. No face is in it twice, as a source or a target.
pub data Match {
  placement: Placement = Placement { symmetry: geometry.unturned, offset: [0, 0, 0] },
  pairs: List<Pair> = [],  // The seed's pair comes first.
  cut_edges: Int = 0,      // How many edges join the copy to faces that would remain.
}

// Brings together the pairs whose sources are close in memory, apart from the seed's. In the order
// that a large match grew, nearly every pair would be a cache miss for whatever reads it.
pub fn Match.sort_by_part(edit self, model: Surface) {
  (shift, count) = (bins.part_shift(model.face_count()), bins.part_count(model.face_count()))
  edit rest = @pairs[1..]
  batches = bins.map_batches(rest.size, (start, end) => {
    bins.sort(rest[start..end], count, pair => Int(face_of(pair.source)) >> shift)
  })

  bins.collect_all(batches, count, edit rest)
}

// A face's state takes two bits. It's only a source or a target while a match is being grown.
const as_remaining: u64 = 0
const as_source: u64 = 1
const as_target: u64 = 2
const as_removed: u64 = 3

// The faces that haven't been replaced by copies. Only they can be in a match, which is what keeps
// a face from being produced twice, or from being a copy of itself by way of others.
pub type Remaining {
  states: List<u64>,
  // The rest is scratch space.
  doubtful: List<FaceId> = [],  // The neighbors of a match's targets that may never join them.
  level: List<Crossing> = [],
  next: List<Crossing> = [],
  unusual: List<Pair> = [],
  block: Block = Block {},
}

// The twins of a pair of a match's edges, whose faces may be the next to join it. If either edge is
// unusual, the source says so, and the target is the pair's index in `Remaining.unusual`.
type Crossing = Pair

pub fn Remaining.new(model: Surface) -> Remaining {
  Remaining { states: List.filled(model.face_count().ceil_div(32), as_remaining) }
}

inline fn state_of(states: [u64], face: FaceId) -> u64 {
  (states[face / 32] >> (2 * (face % 32))) & 3
}

inline fn flip(edit states: [u64], face: FaceId, bits: u64) {
  states[face / 32] ^= bits <<% (2 * (face % 32))
}

pub inline fn Remaining.has(self, face: FaceId) -> Bool { state_of(@states, face) == as_remaining }

pub fn Remaining.remove_targets(edit self, pairs: [Pair]) {
  for pair in pairs {
    if not @has(face_of(pair.target)) { panic("a face would be produced twice") }
    flip(edit @states, face_of(pair.target), as_removed)
  }
}

// Replaces `grown` with a match that has the seed and can't be extended across any edge. It grows
// breadth first, so that a patch and its copy get equal shares where they run into each other.
// It stops early once it has `limit` pairs.
pub fn Remaining.grow(
  edit self,
  model: Surface,
  seed: Seed,
  edit grown: Match,
  limit: Size = mesh.max_faces,
) {
  require @has(face_of(seed.pair.source)) and @has(face_of(seed.pair.target))
  require face_of(seed.pair.source) != face_of(seed.pair.target)

  grown.placement = seed.placement
  grown.pairs.clear()
  @doubtful.clear()
  @unusual.clear()
  @next.clear()
  @add(model, seed.pair, edit grown)

  mover = Mover.new(seed.placement)
  while not @next.is_empty() and grown.pairs.size < limit {
    swap(edit @level, edit @next)
    @next.clear()
    var done = 0
    while done < @level.size {
      progress = cross_plain(
        model.mesh.faces,
        model.twins,
        model.mesh.points.narrow,
        mover,
        @level[done..],
        edit @states,
        edit @block,
      )
      grown.pairs.extend(@block.pairs[..progress.pairs])
      @next.extend(@block.next[..progress.next])
      @doubtful.extend(@block.doubtful[..progress.doubtful])
      done += progress.done
      if done == @level.size or progress.done == block_size { continue }
      @cross(model, copy @level[done], edit grown)
      done += 1
    }
  }

  grown.cut_edges = @doubtful.count(face => state_of(@states, face) < as_target)
  if grown.pairs.size > @states.size {
    // This clears each state whose two bits differ.
    for edit word in @states {
      word = (word & (word >> 1) & 0x5555_5555_5555_5555) *% as_removed
    }

    return
  }

  for pair in grown.pairs {
    flip(edit @states, face_of(pair.source), as_source)
    flip(edit @states, face_of(pair.target), as_target)
  }
}

// Adds a pair, and the crossings beyond each of its edges.
fn Remaining.add(edit self, model: Surface, pair: Pair, edit grown: Match) {
  flip(edit @states, face_of(pair.source), as_source)
  flip(edit @states, face_of(pair.target), as_target)
  grown.pairs.push(pair)

  is_reversed = grown.placement.reverses_corners()
  var edges = pair
  for _ in 0..3 {
    beyond = Pair { source: model.twin(edges.source), target: model.twin(edges.target) }
    if max(beyond.source, beyond.target) == surface.unusual {
      @next.push(Pair { source: surface.unusual, target: u32(@unusual.size) })
      @unusual.push(edges)
    } else if state_of(@states, face_of(beyond.target)) < as_target {
      @next.push(beyond)
    }

    edges.source = next_edge(edges.source)
    edges.target = if is_reversed { previous_edge(edges.target) } else { next_edge(edges.target) }
  }
}

// Adds the faces that match at any kind of crossing.
fn Remaining.cross(edit self, model: Surface, crossing: Crossing, edit grown: Match) {
  if crossing.source != surface.unusual {
    if @can_add(model, crossing, grown.placement) {
      @add(model, crossing, edit grown)
    } else {
      @doubtful.push(face_of(crossing.target))
    }

    return
  }

  edges = copy @unusual[crossing.target]
  var free = [EdgeId(0); surface.max_neighbors], free_count = 0
  for target in model.neighbors(edges.target) {
    state = state_of(@states, face_of(target))
    if state < as_target { @doubtful.push(face_of(target)) }
    if state != as_remaining { continue }
    free[free_count] = target
    free_count += 1
  }

  if free_count == 0 { return }
  for source in model.neighbors(edges.source) {
    if not @has(face_of(source)) { continue }
    is_along = model.start(source) == model.start(edges.source)
    for target in free[..free_count] {
      if is_along != (model.start(target) == model.start(edges.target)) { continue }
      if @can_add(model, Pair { source, target }, grown.placement) {
        @add(model, Pair { source, target }, edit grown)
        break
      }
    }
  }
}

// Two corners are on the edge that was crossed, and so are already known to match.
inline fn Remaining.can_add(self, model: Surface, pair: Pair, placement: Placement) -> Bool {
  (from, to) = (face_of(pair.source), face_of(pair.target))
  @has(from)
    and @has(to)
    and from != to
    and placement.apply(model.point(model.apex(pair.source)))
      == model.point(model.apex(pair.target))
}

const block_size = 256

// What `cross_plain` has to add to each list.
type Block {
  pairs: [Pair; block_size] = [Pair { source: 0, target: 0 }; block_size],
  next: [Crossing; 2 * block_size] = [Pair { source: 0, target: 0 }; 2 * block_size],
  doubtful: [FaceId; block_size] = [0; block_size],
}

// How far it got, and how much of the block it filled.
type Progress { done: Size, pairs: Size, next: Size, doubtful: Size }

// Does what `cross` would for up to a block of crossings, and stops at any whose faces have an
// unusual edge or a wide point. This is where a large match spends its time.
simd fn cross_plain(
  faces: [Face],
  twins: [Links],
  points: [NarrowPoint],
  mover: Mover,
  level: [Crossing],
  edit states: [u64],
  edit block: Block,
) -> Progress {
  require twins.size == faces.size, faces.size <= 32 * states.size

  // The loop only looks ahead, so nothing has asked for the first crossings' memory.
  for crossing in level.first_items(lookahead) { prefetch_faces(faces, twins, crossing) }
  for crossing in level.first_items(lookahead / 2) { prefetch_apexes(faces, points, crossing) }

  count = min(level.size, block_size)
  var pairs = 0, next = 0, doubtful = 0, done = 0
  while done < count {
    crossing = level[done]
    (from, to) = (face_of(crossing.source), face_of(crossing.target))
    if crossing.source == surface.unusual { break }
    if done + lookahead / 2 < level.size {
      prefetch_apexes(faces, points, level[done + lookahead / 2])
      if done + lookahead < level.size { prefetch_faces(faces, twins, level[done + lookahead]) }
    }

    (source_last, target_last) = (apex_corner(crossing.source), apex_corner(crossing.target))
    (source_apex, target_apex) = (faces[from][source_last], faces[to][target_last])
    if source_apex >= points.size or target_apex >= points.size { break }
    state = state_of(states, to)
    if (state | state_of(states, from)) != as_remaining
        or from == to
        or not mover.takes(points, source_apex, target_apex) {
      block.doubtful[doubtful] = to
      doubtful += Int(state < as_target)
      done += 1
      continue
    }

    (after, before) = (twins[to][next_corner(crossing.target)], twins[to][target_last])
    second = Pair {
      source: twins[from][next_corner(crossing.source)],
      target: if mover.is_reversed { before } else { after },
    }

    third = Pair { source: twins[from][source_last], target: after ^ before ^ second.target }
    if max(max(after, before), max(second.source, third.source)) == surface.unusual { break }

    flip(edit states, from, as_source)
    flip(edit states, to, as_target)
    block.pairs[pairs] = crossing
    pairs += 1
    block.next[next] = second
    next += Int(state_of(states, face_of(second.target)) < as_target)
    block.next[next] = third
    next += Int(state_of(states, face_of(third.target)) < as_target)
    done += 1
  }

  Progress { done, pairs, next, doubtful }
}

// How many crossings ahead a large match asks for the memory that it will need.
const lookahead = 16

inline fn prefetch_faces(faces: [Face], twins: [Links], crossing: Crossing) {
  for edge in [crossing.source, crossing.target] {
    faces.prefetch(face_of(edge))
    twins.prefetch(face_of(edge))
  }
}

inline fn prefetch_apexes(faces: [Face], points: [NarrowPoint], crossing: Crossing) {
  if crossing.source == surface.unusual { return }
  for edge in [crossing.source, crossing.target] {
    points.prefetch(faces[face_of(edge)][apex_corner(edge)])
  }
}
