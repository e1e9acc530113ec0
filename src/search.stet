// Finds the repeats in a model, by peeling copies off it until none is left.
//
// Each copy's faces are removed as it's found, and its patch stays, to be matched again. So a
// bottle with two mirror planes is cut to a half, then to a quarter, and then loses the facets that
// repeat within that quarter. Unpacking puts the copies back in the opposite order.
part previews

import parallel
import ./bins
import ./face_order { Keyed, face_in }
import ./face_set { FaceSet }
import ./fingerprints { EdgeHashes, Fingerprint }
import ./geometry { Placement }
import ./grouping { Groups }
import ./growth { Match, Pair, Remaining }
import ./loose_copies
import ./mesh { FaceId }
import ./savings
import ./shapes
import ./surface { Surface, edge_of, face_of }
import ./trials { Trier, Turn }

// A match with this many faces is kept even if it seems to save no room. The upper limit bounds the
// work that's spent on a match that's then turned down.
pub type ForcedSize = Int where 1 <= it <= max_forced_size

pub const max_forced_size = 256

// Each pair has a face of the patch, and the face that it's copied to.
pub data Copied { placement: Placement, pairs: List<Pair> }

pub data Findings {
  copies: List<Copied>,  // In the order that they were found.
  is_stored: List<Bool>,
  work: Int,  // How many pairs of faces were tried as seeds or grown over.
}

// Copies of whole loose pieces go first, before any other match can take a part of one.
//
// Faces with a rare neighborhood are tried next, since those tend to recur only where something
// large does. Narrower neighborhoods then find the patches that are too small to hold a wide one.
pub fn find_copies(model: Surface, forced_size: ForcedSize) -> Findings {
  single = fingerprints.of_faces(model)
  (narrow, edge_hashes) = fingerprints.widened_with_edge_hashes(model, single)

  var search = Search {
    known: Known {
      forced_size,
      edge_hashes,
      turned_down: FaceSet.new(model.face_count()),
      sources: FaceSet.new(model.face_count()),
      last_used: List.filled(model.face_count(), 0),
    },
    triers: List.filled(trier_count, Trier.new(model)),
  }

  search.match_loose_pieces(model)
  search.match_by_widest(model, narrow)
  search.match_by(model, (start, end) => fingerprints.widened(model, narrow, start, end))
  search.match_by(model, (start, end) => narrow[start..end].list())
  search.known.can_skip_lone_faces = forced_size > 1 and not savings.could_save_on_one_face(model)
  search.match_by(model, (start, end) => single[start..end].list())

  is_stored = parallel.filled_by(model.face_count(), face => search.has(FaceId(face)))
  Findings { is_stored, work: search.triers.sum(trier => trier.work), copies: take search.copies }
}

fn Search.match_loose_pieces(edit self, model: Surface) {
  work = loose_copies.find(model, shapes.nth_weights, (take found) => {
    if found.pairs.size >= large_size(model) { found.sort_by_part(model) }
    @keep(model, found)
  })

  @triers[0].work += work
}

// These fingerprints reach four faces out. In a relief that has only a few heights, any smaller
// neighborhood recurs so often by chance that a face would seldom be tried against its twin.
fn Search.match_by_widest(edit self, model: Surface, narrow: [Fingerprint]) {
  three_out = fingerprints.all_widened(model, fingerprints.all_widened(model, narrow))
  @match_by(model, (start, end) => fingerprints.widened(model, three_out, start, end))
}

const trier_count = 4

type Search {
  known: Known,
  triers: List<Trier>,  // The first does whatever isn't shared among the cores.
  copies: List<Copied> = [],
  quiet_faces: Int = 0,       // How many faces the groups have had since a match was kept.
  waiting: List<Keyed> = [],  // This is scratch space.
}

// What the cores all read.
type Known {
  forced_size: ForcedSize,
  edge_hashes: List<EdgeHashes>,
  turned_down: FaceSet,  // These were in a match that wasn't kept, and get no more turns.
  sources: FaceSet,
  last_used: List<u32>,  // For each source, the latest copy that was made of it, counting from 1.
  can_skip_lone_faces: Bool = false,  // It's the last round, and no match of one face is kept.
}

// Returns the turn without the partners that are sure to make no difference, or none if that's all.
// With no edge hash in common, a match has one face at most. Turning that down only affects the
// turn's own face, which has no turn to come, unless that face is the source.
inline fn Known.narrowed(self, turn: Turn, own: EdgeHashes, of_partners: [EdgeHashes; 3]) -> Turn? {
  if not @can_skip_lone_faces { return turn }
  if @sources.has(turn.face)
      and turn.partners.any(partner => @last_used[turn.face] > @last_used[partner]) {
    return turn
  }

  var narrowed = turn, has_any = false
  for i in 0..3 {
    may_share = fingerprints.may_share_edge_hash(own, of_partners[i])
    narrowed.partners[i] = if may_share { turn.partners[i] } else { turn.face }
    has_any |= may_share
  }

  if has_any { narrowed } else { none }
}

// Groups are previewed in batches that grow while nothing is kept, which bounds the wasted work.
fn Search.match_by(edit self, model: Surface, prints_of: pure fn(Size, Size) -> List<Fingerprint>) {
  groups = grouping.group(model, prints_of, face => @has(face))
  smallest_batch = 1 << (bins.part_shift(model.face_count()) / 4 * 3)

  // In a larger batch, more turns would be ruled out by others that a different core is taking.
  largest_batch = max(groups.face_count() / 48, smallest_batch)
  var next = 0
  while next < groups.count() {
    var end = next, faces = 0
    budget = if @quiet_faces < smallest_batch { 0 } else { min(@quiet_faces, largest_batch) }
    while end < groups.count() and faces <= budget {
      faces += groups.size(end)
      end += 1
    }

    @quiet_faces += faces
    if end > next + 1 {
      next = @match_ahead(model, groups, next, end)
    } else {
      @match_group(model, groups.get(next))
      next += 1
    }
  }
}

// Replaces `faces` with those of the group that can take a turn, in the standard order. A face with
// two corners in one place would match in too many ways to be a useful seed.
fn line_up(
  model: Surface,
  remaining: Remaining,
  known: Known,
  group: [Keyed],
  edit faces: List<Keyed>,
) {
  faces.clear()
  for keyed in group {
    if remaining.has(face_in(keyed)) { faces.push(keyed) }
  }

  if faces.size < 2 { return }
  for keyed in faces { known.edge_hashes.prefetch(face_in(keyed)) }
  model.sort(edit faces)
  faces.retain(keyed => not fingerprints.has_repeated_corner(known.edge_hashes[face_in(keyed)]))
}

inline fn Search.has(self, face: FaceId) -> Bool { @triers[0].remaining.has(face) }

// Matches of this size are worth growing side by side.
fn large_size(model: Surface) -> Size { max(model.face_count() / 1024, max_forced_size) }

// Gives each face of the group one turn, against three others at most. The work stays linear, since
// a turn either removes as many faces as its largest trial had, or has only trials below the
// forced size. The turns go from the last face to the first, and `from` resumes them.
fn Search.match_group(edit self, model: Surface, group: [Keyed], from: FaceId? = none) {
  line_up(model, @triers[0].remaining, @known, group, edit @waiting)
  if @waiting.find_where(keyed => face_in(keyed) == from) is some(i) { @waiting.truncate(i + 1) }

  var favorite = face_in(@waiting.first() else return), removed = 0
  while @last_waiting() is some(face) {
    @waiting.pop()
    if @known.turned_down.has(face) { continue }
    previous = @last_waiting() else return

    // The source of the last match keeps scattered copies together in one repeat. The face that's
    // halfway back folds a regular pattern in two. The nearest is likeliest to be in a like place.
    halfway = face_in(@waiting[@waiting.size / 2])
    hashes = @known.edge_hashes[..]
    turn = @known.narrowed(Turn { face, partners: [favorite, halfway, previous] }, hashes[face], [
      hashes[favorite],
      hashes[halfway],
      hashes[previous],
    ]) else continue

    @triers[0].take_turn(model, @known.last_used, turn, large_size(model))
    trials.finish_large(edit @triers, model)
    if not @triers[0].is_worth_keeping(model, @known.forced_size) {
      @turn_down_best()
      continue
    }

    @try_plain_move(model)
    favorite = face_of(@triers[0].best.pairs[0].source)
    removed += @triers[0].best.pairs.size
    @keep(model, replace(edit @triers[0].best, Match {}))
    if 4 * removed >= @waiting.size {
      @waiting.retain(other => @triers[0].remaining.has(face_in(other)))
      removed = 0
    }
  }
}

// Drops the removed faces from the end of the line, and returns the one that's then last.
fn Search.last_waiting(edit self) -> FaceId? {
  loop {
    face = face_in(try @waiting.last())
    if @has(face) { return face }
    @waiting.pop()
  }
}

fn Search.turn_down_best(edit self) {
  for pair in @triers[0].best.pairs { @known.turned_down.add(face_of(pair.target)) }
}

// A patch with symmetry of its own matches in several ways, and its seed may have picked a turn
// where a move would do. In that case the move takes its first face to the copy's first face.
fn Search.try_plain_move(edit self, model: Surface) {
  best = @triers[0].best
  if trials.oddness(best.placement) == 0 { return }
  source = model.earliest(best.pairs.size, i => face_of(best.pairs[i].source))
  target = model.earliest(best.pairs.size, i => face_of(best.pairs[i].target))
  @triers[0].try_pair(model, @known.last_used, source, target, large_size(model))
  trials.finish_large(edit @triers, model)
}

fn Search.keep(edit self, model: Surface, take found: Match) {
  var pairs = take found.pairs
  pairs.shrink_to_fit()
  number = u32(@copies.size + 1)
  if pairs.size >= large_size(model) {
    _ = parallel.both_complete(
      () => @known.add_sources(pairs, number),
      () => @triers.parallel_each((_, edit trier) => trier.remaining.remove_targets(pairs)),
    )
  } else {
    @known.add_sources(pairs, number)
    for edit trier in @triers { trier.remaining.remove_targets(pairs) }
  }

  @quiet_faces = 0
  @copies.push(Copied { placement: found.placement, pairs })
}

fn Known.add_sources(edit self, pairs: [Pair], number: u32) {
  for pair in pairs {
    @sources.add(face_of(pair.source))
    @last_used[face_of(pair.source)] = number
  }
}
