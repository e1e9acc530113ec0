// Finds the repeats in a model, by peeling copies off it until none is left.
//
// Each copy's faces are removed as it's found, and its patch stays, to be matched again. So a
// bottle with two mirror planes is cut to a half, then to a quarter, and then loses the facets that
// repeat within that quarter. Unpacking puts the copies back in the opposite order.
import ./fingerprints
import ../geometry { Placement }
import ./growth { Match, Pair, Remaining, Seed }
import ./loose_pieces
import ./mesh { FaceId }
import ../samples
import ./savings { Estimates }
import ./surface { Surface, edge_of, face_of }

// A match with this many faces is kept even if it seems to save no room. The upper limit bounds the
// work that's spent on a match that's then turned down.
pub type ForcedSize = Int where 1 <= it <= max_forced_size

pub const max_forced_size = 256

pub data Copied {
  placement: Placement,
  faces: List<(FaceId, FaceId)>,  // Each face of the patch, and the face that it's copied to.
}

pub data Findings {
  copies: List<Copied>,  // In the order that they were found.
  is_stored: List<Bool>,
  work: Int,  // How many pairs of faces were tried as seeds or grown over.
}

// Copies of whole loose pieces go first, before any other match can take a part of one.
//
// Faces with a rare neighborhood are tried next, since those tend to recur only where something
// large does. Narrower neighborhoods then find the patches that are too small to hold a wide one.
pub fn find_copies(model: Surface, forced_size: ForcedSize) -> Findings {
  single = fingerprints.of_faces(model)
  narrow = fingerprints.widened(model, single)
  wide = fingerprints.widened(model, narrow)
  widest = fingerprints.widened(model, fingerprints.widened(model, wide))

  var search = Search {
    forced_size,
    estimates: Estimates.new(model),
    remaining: Remaining.new(model),
    is_turned_down: List.filled(model.face_count(), false),
    last_used: List.filled(model.face_count(), 0),
  }

  search.match_loose_pieces(model)
  var faces = List.filled_by(model.face_count(), face => FaceId(face))
  for prints in [widest[..], wide[..], narrow[..], single[..]] {
    faces.retain(face => search.remaining.has(face))
    fingerprints.group(faces, prints).for_each(group => search.match_group(model, group))
  }

  Findings { is_stored: search.remaining.flags(), work: search.work, copies: take search.copies }
}

type Search {
  forced_size: ForcedSize,
  estimates: Estimates,
  remaining: Remaining,
  is_turned_down: List<Bool>,  // The face was in a match that wasn't kept, and gets no more turns.
  last_used: List<u32>,  // For each face, the latest copy that was made of it, counting from 1.
  copies: List<Copied> = [],
  work: Int = 0,
  // The rest is scratch space.
  waiting: List<FaceId> = [],
  seeds: List<Seed> = [],
  best: Match = Match {},
  trial: Match = Match {},
}

// Each piece is copied from the first of its set, in the plainest way. The smallest go first.
fn Search.match_loose_pieces(edit self, model: Surface) {
  triangles = List.filled_by(model.face_count(), face => model.triangle(edge_of(FaceId(face), 0)))
  copies = loose_pieces.sets_of_copies(triangles)
    .flat_map(set => set[1..].map(piece => (copy set[0], copy piece)))

  for (from, to) in copies.sorted_by(((_, piece)) => (piece.size, piece[0])) {
    placement = loose_pieces.placements(triangles, from, to).sorted_by(each => oddness(each))[0]
    sources = from.sorted_by(face => samples.standard(samples.placed([triangles[face]], placement)))
    targets = to.sorted_by(face => samples.standard([triangles[face]]))
    pairs = List.filled_by(from.size, i => Pair {
      source: edge_of(FaceId(sources[i]), 0),
      target: edge_of(FaceId(targets[i]), 0),
    })

    @best = Match { placement, pairs }
    @keep_best()
  }
}

// Gives each face of the group one turn, against three others at most. The work stays linear, since
// a turn either removes as many faces as its largest trial had, or has only trials below the
// forced size.
fn Search.match_group(edit self, model: Surface, group: [FaceId]) {
  // A face with two corners in one place would match in too many ways to be a useful seed.
  @waiting.clear()
  for face in group {
    if @remaining.has(face) and not model.has_repeated_corner(face) { @waiting.push(face) }
  }

  var favorite = @waiting.first() else return
  var removed = 0
  while @next_waiting() is some(face) {
    if @is_turned_down[face] { continue }
    previous = @next_waiting() else return
    @waiting.push(previous)

    // The source of the last match keeps scattered copies together in one repeat. The face that's
    // halfway back folds a regular pattern in two. The nearest is likeliest to be in a like place.
    @best.pairs.clear()
    partners = [favorite, @waiting[@waiting.size / 2], previous]
    for i, partner in partners {
      if partner == face or partners[..i].has(partner) or not @remaining.has(partner) { continue }
      @try_pair(model, partner, face)
      if @has_whole_match() { break }
    }

    if not @is_worth_keeping() {
      for pair in @best.pairs { @is_turned_down[face_of(pair.target)] = true }
      continue
    }

    @try_plain_move(model)
    favorite = face_of(@best.pairs[0].source)
    @keep_best()

    removed += @best.pairs.size
    if 4 * removed >= @waiting.size {
      @waiting.retain(other => @remaining.has(other))
      removed = 0
    }
  }
}

fn Search.next_waiting(edit self) -> FaceId? {
  loop {
    face = try @waiting.pop()
    if @remaining.has(face) { return face }
  }
}

// The face that was copied from more recently is the source, so that a patch in use stays whole.
fn Search.try_pair(edit self, model: Surface, partner: FaceId, face: FaceId) {
  (source, target) = if @last_used[face] > @last_used[partner] {
    (face, partner)
  } else {
    (partner, face)
  }

  @work += 1
  @seeds.clear()
  growth.add_seeds(model, source, target, edit @seeds)
  @seeds.sort_by(seed => oddness(seed.placement))
  for seed in @seeds {
    @remaining.grow(model, seed, edit @trial)
    @work += @trial.pairs.size
    if is_better(@trial, @best) { swap(edit @trial, edit @best) }
    if @has_whole_match() { return }
  }
}

// A patch with symmetry of its own matches in several ways, and its seed may have picked a turn
// where a move would do. In that case the move takes its first face to the copy's first face.
fn Search.try_plain_move(edit self, model: Surface) {
  if oddness(@best.placement) == 0 { return }
  var (source, target) = (@best.pairs[0].source, @best.pairs[0].target)
  for pair in @best.pairs {
    (source, target) = (min(source, pair.source), min(target, pair.target))
  }

  @try_pair(model, face_of(source), face_of(target))
}

// Of two matches of one size, the one with the cleaner cut leaves more that can still be matched.
fn is_better(found: Match, other: Match) -> Bool {
  if found.pairs.size != other.pairs.size { return found.pairs.size > other.pairs.size }
  if found.cut_edges != other.cut_edges { return found.cut_edges < other.cut_edges }

  // Mirrored halves part along a plane, but turned ones may part anywhere.
  kinds = (found.placement.kind(), other.placement.kind())
  if found.cut_edges > 0 and kinds is (:mirrored, :turned) | (:turned, :mirrored) {
    return kinds.0 == :mirrored
  }

  oddness(found.placement) < oddness(other.placement)
}

// Of two ways to describe a copy, a designer would expect the one for which this is lower.
fn oddness(placement: Placement) -> Int {
  kind = match placement.kind() {
    :moved => 0
    :turned => 1
    :mirrored => 2
  }

  if placement.is_inside_out { kind + 3 } else { kind }
}

// Whether the best copy is a whole piece of what remains, so that no other could be larger.
fn Search.has_whole_match(self) -> Bool { @best.pairs.size > 1 and @best.cut_edges == 0 }

// A piece that stands alone would cost three points just to begin, so it's always worth copying.
fn Search.is_worth_keeping(self) -> Bool {
  @best.pairs.size >= @forced_size or @has_whole_match() or @estimates.saves_room(@best)
}

fn Search.keep_best(edit self) {
  faces = @best.pairs.map(pair => (face_of(pair.source), face_of(pair.target)))
  for (source, _) in faces { @last_used[source] = u32(@copies.size + 1) }
  @remaining.remove_targets(@best)
  @copies.push(Copied { placement: @best.placement, faces })
}
