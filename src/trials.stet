// Tries a face against its partners, to find the best match that it's in.
import ./face_set { FaceSet }
import ./geometry { Placement }
import ./growth { Match, Remaining, Seed }
import ./mesh { FaceId }
import ./savings
import ./surface { Surface }

// A face, and the three others of its group that it's tried against.
pub data Turn { face: FaceId, partners: [FaceId; 3] }

// What one core needs to grow matches. Each has its own copy of what remains, to mark as it goes.
pub type Trier {
  pub remaining: Remaining,
  pub best: Match = Match {},
  pub likely_turned_down: FaceSet,  // The faces that its own previews have turned down.
  pub work: Int = 0,                // How many pairs of faces were tried as seeds or grown over.
  // The seeds whose matches reached the limit. `best` leaves them out, and any of them beats it.
  large: List<Seed> = [],
  seeds: List<Seed> = [],
  trial: Match = Match {},
}

pub fn Trier.new(model: Surface) -> Trier {
  Trier { remaining: Remaining.new(model), likely_turned_down: FaceSet.new(model.face_count()) }
}

// `last_used` has, for each face, the latest copy that was made of it, counting from 1.
pub fn Trier.take_turn(edit self, model: Surface, last_used: [u32], turn: Turn, limit: Size) {
  @best.pairs.clear()
  @large.clear()
  for i, partner in turn.partners {
    if partner == turn.face or turn.partners[..i].has(partner) or not @remaining.has(partner) {
      continue
    }

    @try_pair(model, last_used, partner, turn.face, limit)
    if @is_settled() { break }
  }
}

// The face that was copied from more recently is the source, so that a patch in use stays whole.
pub fn Trier.try_pair(
  edit self,
  model: Surface,
  last_used: [u32],
  partner: FaceId,
  face: FaceId,
  limit: Size,
) {
  (source, target) = if last_used[face] > last_used[partner] {
    (face, partner)
  } else {
    (partner, face)
  }

  @work += 1
  @seeds.clear()
  growth.add_seeds(model, source, target, edit @seeds)
  if @seeds.size > 1 { @seeds.sort_by(seed => oddness(seed.placement)) }
  for seed in @seeds {
    @remaining.grow(model, seed, edit @trial, limit)
    @work += @trial.pairs.size
    if @trial.pairs.size >= limit {
      @large.push(seed)
    } else if is_better(@trial, @best) {
      swap(edit @trial, edit @best)
    }

    if @is_settled() { return }
  }
}

fn Trier.is_settled(self) -> Bool { @large.is_empty() and is_whole(@best) }

// Grows the first trier's large matches in full, one on each core, and updates its best.
pub fn finish_large(edit triers: [Trier], model: Surface) {
  if triers[0].large.is_empty() { return }
  if try_large(edit triers, model) { triers[0].best.sort_by_part(model) }
}

// Returns whether there's a new best.
fn try_large(edit triers: [Trier], model: Surface) -> Bool {
  var is_improved = false
  for seeds in triers[0].large.take().chunks(triers.size) {
    triers[..seeds.size].parallel_each((i, edit trier) => {
      trier.remaining.grow(model, seeds[i], edit trier.trial)
    })

    for i in 0..seeds.size {
      found = replace(edit triers[i].trial, Match {})
      edit first = triers[0]
      first.work += found.pairs.size
      if is_better(found, first.best) { (first.best, is_improved) = (found, true) }
      if is_whole(first.best) { return is_improved }
    }
  }

  is_improved
}

// A piece that stands alone would cost three points just to begin, so it's always worth copying.
pub fn Trier.is_worth_keeping(self, model: Surface, forced_size: Size) -> Bool {
  not @large.is_empty()
    or @best.pairs.size >= forced_size
    or is_whole(@best)
    or savings.saves_room(model, @best)
}

// Whether the copy is a whole piece of what remains, so that no other could be larger.
fn is_whole(found: Match) -> Bool { found.pairs.size > 1 and found.cut_edges == 0 }

// Of two matches of one size, the one with the cleaner cut leaves more that can still be matched.
fn is_better(found: Match, other: Match) -> Bool {
  if found.pairs.size != other.pairs.size { return found.pairs.size > other.pairs.size }
  if found.cut_edges != other.cut_edges { return found.cut_edges < other.cut_edges }

  // Mirrored halves part along a plane, but turned ones may part anywhere.
  kinds = (found.placement.kind(), other.placement.kind())
  if found.cut_edges > 0 and kinds is (:mirrored, :turned) | (:turned, :mirrored) {
    return kinds.0 == :mirrored
  }

  oddness(found.placement) < oddness(other.placement)
}

// Of two ways to describe a copy, a designer would expect the one for which this is lower.
pub fn oddness(placement: Placement) -> Int {
  kind = match placement.kind() {
    :moved => 0
    :turned => 1
    :mirrored => 2
  }

  if placement.is_inside_out { kind + 3 } else { kind }
}
