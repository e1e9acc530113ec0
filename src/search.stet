// Finds the repeats in a model, by peeling copies off it until none is left.
//
// Each copy's faces are removed as it's found, and its patch stays, to be matched again. So a
// bottle with two mirror planes is cut to a half, then to a quarter, and then loses the facets that
// repeat within that quarter. Unpacking puts the copies back in the opposite order.
import parallel
import ./face_order { Keyed, face_in }
import ./fingerprints { Tags }
import ./geometry { Placement }
import ./grouping
import ./growth { Pair }
import ./mesh { FaceId }
import ./surface { Surface, face_of }
import ./trials { Trier, Turn }

// A match with this many faces is kept even if it seems to save no room. The upper limit bounds the
// work that's spent on a match that's then turned down.
pub type ForcedSize = Int where 1 <= it <= max_forced_size

pub const max_forced_size = 256

// Each pair has a face of the patch, and the face that it's copied to.
pub data Copied { placement: Placement, pairs: List<Pair> }

pub data Findings {
  copies: List<Copied>,  // In the order that they were found.
  is_stored: List<Bool>,
  work: Int,  // How many pairs of faces were tried as seeds or grown over.
}

// Faces with a rare neighborhood are tried first, since those tend to recur only where something
// large does. Narrower neighborhoods then find the patches that are too small to hold a wide one.
pub fn find_copies(model: Surface, forced_size: ForcedSize) -> Findings {
  single = fingerprints.of_faces(model)
  (narrow, tags) = fingerprints.widened_with_tags(model, single)
  wide = fingerprints.widened(model, narrow)

  var search = Search {
    forced_size,
    tags,
    triers: List.filled(trier_count, Trier.new(model)),
    is_turned_down: List.filled(model.face_count(), false),
    last_used: List.filled(model.face_count(), 0),
  }

  for prints in [wide[..], narrow[..], single[..]] {
    groups = grouping.group(model, prints, face => search.has(face))
    for index in 0..groups.count() { search.match_group(model, groups.get(index)) }
  }

  is_stored = parallel.filled_by(model.face_count(), face => search.has(FaceId(face)))
  Findings { is_stored, work: search.triers.sum(trier => trier.work), copies: take search.copies }
}

const trier_count = 4

type Search {
  forced_size: ForcedSize,
  tags: List<Tags>,
  triers: List<Trier>,  // The first does whatever isn't shared among the cores.
  is_turned_down: List<Bool>,  // The face was in a match that wasn't kept, and gets no more turns.
  last_used: List<u32>,  // For each face, the latest copy that was made of it, counting from 1.
  copies: List<Copied> = [],
  waiting: List<FaceId> = [],  // This is scratch space.
}

inline fn Search.has(self, face: FaceId) -> Bool { @triers[0].remaining.has(face) }

// Matches of this size are worth growing side by side.
fn large_size(model: Surface) -> Size { max(model.face_count() / 1024, max_forced_size) }

// Gives each face of the group one turn, against three others at most. The work stays linear, since
// a turn either removes as many faces as its largest trial had, or has only trials below the
// forced size.
fn Search.match_group(edit self, model: Surface, group: [Keyed]) {
  // A face with two corners in one place would match in too many ways to be a useful seed.
  var members = group.filter(keyed => {
    @has(face_in(keyed)) and not fingerprints.has_repeated_corner(@tags[face_in(keyed)])
  })

  face_order.sort(model.mesh, edit members)
  @waiting = members.map(keyed => face_in(keyed))

  var favorite = @waiting.first() else return
  var removed = 0
  while @next_waiting() is some(face) {
    if @is_turned_down[face] { continue }
    previous = @next_waiting() else return
    @waiting.push(previous)

    // The source of the last match keeps scattered copies together in one repeat. The face that's
    // halfway back folds a regular pattern in two. The nearest is likeliest to be in a like place.
    turn = Turn { face, partners: [favorite, @waiting[@waiting.size / 2], previous] }
    @triers[0].take_turn(model, @last_used, turn, large_size(model))
    trials.finish_large(edit @triers, model)
    if not @triers[0].is_worth_keeping(model, @forced_size) {
      for pair in @triers[0].best.pairs { @is_turned_down[face_of(pair.target)] = true }
      continue
    }

    @try_plain_move(model)
    favorite = face_of(@triers[0].best.pairs[0].source)
    removed += @triers[0].best.pairs.size
    @keep_best(model)
    if 4 * removed >= @waiting.size {
      @waiting.retain(other => @triers[0].remaining.has(other))
      removed = 0
    }
  }
}

fn Search.next_waiting(edit self) -> FaceId? {
  loop {
    face = try @waiting.pop()
    if @has(face) { return face }
  }
}

// A patch with symmetry of its own matches in several ways, and its seed may have picked a turn
// where a move would do. In that case the move takes its first face to the copy's first face.
fn Search.try_plain_move(edit self, model: Surface) {
  best = @triers[0].best
  if trials.oddness(best.placement) == 0 { return }
  source = model.earliest(best.pairs.size, i => face_of(best.pairs[i].source))
  target = model.earliest(best.pairs.size, i => face_of(best.pairs[i].target))
  @triers[0].try_pair(model, @last_used, source, target, large_size(model))
  trials.finish_large(edit @triers, model)
}

fn Search.keep_best(edit self, model: Surface) {
  var pairs = @triers[0].best.pairs.take()
  pairs.shrink_to_fit()
  number = u32(@copies.size + 1)
  for pair in pairs { @last_used[face_of(pair.source)] = number }
  if pairs.size >= large_size(model) {
    @triers.parallel_each((_, edit trier) => trier.remaining.remove_targets(pairs))
  } else {
    for edit trier in @triers { trier.remaining.remove_targets(pairs) }
  }

  @copies.push(Copied { placement: @triers[0].best.placement, pairs })
}
