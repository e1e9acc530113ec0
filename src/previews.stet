// Takes turns ahead of time, on all cores.
//
// The search has to go in order, but on a surface with no repeats it turns down millions of matches
// in a row. Until one is kept, a turn's outcome doesn't depend on the turns before it, which only
// decide whether it's taken. So outcomes are worked out side by side, and then applied in order.
part of search

// What one core found for a range of groups. It leaves out the turns that are sure to have no
// effect, and stops at the first that would keep its match.
type Preview { turns: List<Previewed> = [], targets: List<FaceId> = [] }

type Previewed { group: u32, turn: Turn, outcome: Outcome }

type Outcome =
  | turned_down(u32, u32)  // The match's faces are this range of `targets`.
  | unknown                // The turn wasn't expected to be taken.
  | kept

// Matches the groups from `start` up to `end`, or fewer if one of them may keep a match. Returns
// the next group to be matched.
fn Search.match_ahead(edit self, model: Surface, groups: Groups, start: Size, end: Size) -> Size {
  size = (end - start).ceil_div(trier_count)
  bounds = List.filled_by(trier_count + 1, i => i)
  previews = parallel.map_parts(edit @triers, bounds, (i, edit own) => {
    preview(edit own[0], model, @known, groups, start + i * size, min(start + (i + 1) * size, end))
  })

  for found in previews {
    for Previewed { group, turn, outcome } in found.turns {
      if outcome is not :kept and @known.turned_down.has(turn.face) { continue }
      if outcome is :turned_down(first, last) {
        for face in found.targets[first..last] { @known.turned_down.add(face) }
      } else if outcome is :unknown and is_turned_down(edit @triers[0], model, @known, turn) {
        @turn_down_best()
      } else {
        @match_group(model, groups.get(group), from: turn.face)
        @quiet_faces = 0
        return Int(group) + 1
      }
    }
  }

  end
}

fn preview(
  edit trier: Trier,
  model: Surface,
  known: Known,
  groups: Groups,
  start: Int,
  end: Int,
) -> Preview {
  var found = Preview {}, faces = List<Keyed>(), hashes = List<EdgeHashes>()
  for group in start..end {
    groups.prefetch(group + 8)
    line_up(model, trier.remaining, known, groups.get(group), edit faces)
    hashes.clear()
    for keyed in faces { hashes.push(known.edge_hashes[face_in(keyed)]) }

    for i in reverse 1..faces.size {
      partners = [face_in(faces[0]), face_in(faces[i / 2]), face_in(faces[i - 1])]
      turn = known.narrowed(Turn { face: face_in(faces[i]), partners }, hashes[i], [
        hashes[0],
        hashes[i / 2],
        hashes[i - 1],
      ]) else continue
      if known.turned_down.has(turn.face) { continue }
      found.turns.push(Previewed { group: u32(group), turn, outcome: :unknown })
    }
  }

  for i in 0..found.turns.size {
    prefetch_turns(model, known, found.turns[i..])
    edit previewed = found.turns[i]
    if trier.likely_turned_down.has(previewed.turn.face) { continue }
    if not is_turned_down(edit trier, model, known, previewed.turn) {
      previewed.outcome = :kept
      found.turns.truncate(i + 1)
      break
    }

    first = u32(found.targets.size)
    for pair in trier.best.pairs { found.targets.push(face_of(pair.target)) }

    // A wrong guess is made good by one core alone, so only guess if it could save a lot.
    if trier.best.pairs.size >= 8 {
      for face in found.targets[first..] { trier.likely_turned_down.add(face) }
    }

    previewed.outcome = :turned_down(first, u32(found.targets.size))
  }

  found
}

// A group's faces are all over the model. So this asks for the memory of coming turns in stages:
// their faces, and then those faces' points and neighbors.
inline fn prefetch_turns(model: Surface, known: Known, coming: [Previewed]) {
  if coming.size <= 6 { return }
  for_each_face(coming[6].turn, face => {
    model.prefetch(edge_of(face, 0))
    known.last_used.prefetch(face)
  })

  for_each_face(coming[3].turn, face => {
    for corner in 0..3 {
      model.mesh.points.prefetch(model.mesh.faces[face][corner])
      model.prefetch(model.twins[face][corner])
    }
  })
}

inline fn for_each_face(turn: Turn, visit: fn(FaceId)) {
  visit(turn.face)
  for partner in turn.partners {
    if partner != turn.face { visit(partner) }
  }
}

// Takes a turn just as far as it takes to tell.
fn is_turned_down(edit trier: Trier, model: Surface, known: Known, turn: Turn) -> Bool {
  trier.take_turn(model, known.last_used, turn, known.forced_size)
  not trier.is_worth_keeping(model, known.forced_size)
}
