// Makes the copies that a packed file's repeats describe.
import parallel
import ./geometry { Placement, Point }
import ./mesh { Face, Mesh, PointId }
import ./point_list { Mover, Points }
import ./range_coder { Damaged }
import ./repeats { Repeat, Run, can_be_made, faces_after, faces_in, is_patch_of }
import ./welding

// Adds each repeat's copies to the stored faces. Every copy gets new points, in the order that its
// patch first uses them. The work on a patch of `large_size` faces is shared among the cores.
pub fn expand(take stored: Mesh, repeats: [Repeat], large_size: Size = 1 << 15) -> Mesh
    fails Damaged {
  proved require stored.is_valid_with_few_points() and can_be_made(repeats, stored.faces.size)
  claim never panics
  claim if succeeds {
    result.is_valid_with_few_points()
      and result.faces.size == faces_after(repeats, stored.faces.size)
  }

  stored_count = stored.faces.size
  var model = stored, made = stored_count, local_ids = List<PointId>()
  make_room(edit model, added_faces(repeats))
  for i, repeat in repeats {
    invariant made == faces_after(repeats[..i], stored_count) and is_made_up_to(model, made)
    invariant model.faces.size == faces_after(repeats, stored_count)
    invariant every id in local_ids { id == 0 }

    prove faces_after(repeats[..i + 1], stored_count) <= model.faces.size
    size = repeat.patch_size()
    pieces: List<Mesh> = if size >= large_size {
      cut_in_quarters(model, repeat.patch)
    } else {
      [cut_out(model, repeat.patch, edit local_ids)]
    }

    add_copies(edit model, made, pieces, size, repeat.copies)
    made += size * repeat.copies.size
  }

  model
}

// The faces that have yet to be made are at the first point.
spec fn is_made_up_to(model: Mesh, made: Int) -> Bool {
  made <= model.faces.size <= mesh.max_faces
    and mesh.uses_only(model.faces, model.points.count())
    and model.points.count() <= 3 * made
}

pub fn added_faces(repeats: [Repeat]) -> Size {
  proved require faces_after(repeats, 0) <= mesh.max_faces
  proved require every repeat in repeats { faces_in(repeat.patch) <= mesh.max_faces }
  claim never panics
  claim result == faces_after(repeats, 0)

  var added = 0
  for i, repeat in repeats {
    invariant added == faces_after(repeats[..i], 0)

    prove faces_after(repeats[..i + 1], 0) <= faces_after(repeats, 0)
    added += repeat.patch_size() * repeat.copies.size
  }

  added
}

fn make_room(edit model: Mesh, added: Size) {
  proved require model.is_valid_with_few_points() and model.faces.size + added <= mesh.max_faces
  proved require added == 0 or model.faces.size > 0
  claim never panics
  claim model.faces.size == old model.faces.size + added
    and is_made_up_to(model, old model.faces.size)

  made = model.faces.size
  if added > made {
    // A new list of zeros costs nothing until each core writes its own part.
    var faces = List.filled(made + added, [PointId(0); 3])
    faces[..made].copy_from(model.faces)
    model.faces = faces
  } else {
    model.faces.grow_by(added, [0; 3])
  }

  model.points.narrow.reserve(added)
}

// Between them, the pieces have this many faces.
spec fn are_pieces(pieces: [Mesh], size: Int) -> Bool {
  (every piece in pieces { piece.is_valid_with_few_points() })
    and pieces.sum(piece => piece.faces.size) == size
}

fn add_copies(edit model: Mesh, start: Size, pieces: [Mesh], size: Size, copies: [Placement])
    fails Damaged {
  proved require is_made_up_to(model, start) and are_pieces(pieces, size)
  proved require start + size * copies.size <= model.faces.size
  claim never panics
  claim if succeeds { is_made_up_to(model, start + size * copies.size) }
  claim model.faces.size == old model.faces.size

  var made = start
  for i, placement in copies {
    invariant made == start + size * i and is_made_up_to(model, made)
    invariant model.faces.size == old model.faces.size

    first = model.points.count()
    edit faces = model.faces[made..made + size]
    if pieces.size == 1 {
      place_points(pieces, placement, edit model.points)
      place_faces(pieces[0], placement, PointId(first), edit faces)
    } else {
      _ = parallel.both_complete(
        () => place_points(pieces, placement, edit model.points),
        () => place_faces_in_parallel(pieces, placement, first, edit faces),
      )
    }

    made += size
  }
}

fn cut_in_quarters(model: Mesh, runs: [Run]) -> List<Mesh> {
  proved require model.is_valid_within_limits() and is_patch_of(runs, model.faces.size)
  claim never panics
  claim are_pieces(result, faces_in(runs))

  parts = quarters(runs, repeats.size_of(runs))
  prove every part in parts { faces_in(part) <= faces_in(runs) }
  pieces = parallel.filled_by(parts.size, k => cut_out_alone(model, parts[k]))
  prove every k, piece in pieces {
    piece.is_valid_with_few_points() and piece.faces.size == faces_in(parts[k])
  }

  pieces
}

fn cut_out_alone(model: Mesh, runs: [Run]) -> Mesh {
  proved require model.is_valid_within_limits() and faces_in(runs) <= mesh.max_faces
  proved require every run in runs { run.end <= model.faces.size }
  claim never panics
  claim result.is_valid_with_few_points() and result.faces.size == faces_in(runs)

  var local_ids = List<PointId>()
  cut_out(model, runs, edit local_ids)
}

// Cuts a patch into four of about one size.
fn quarters(runs: [Run], size: Size) -> List<List<Run>> {
  proved require size == faces_in(runs) and 0 < size <= mesh.max_faces
  claim never panics
  claim result.sum(part => faces_in(part)) == size
  claim every part in result { is_cut_from(part, runs) }

  var parts = List<List<Run>>(), part = List<Run>(), room = size.ceil_div(4)
  for i, run in runs {
    invariant parts.sum(one => faces_in(one)) + faces_in(part) == faces_in(runs[..i])
    invariant is_cut_from(part, runs) and (every one in parts { is_cut_from(one, runs) })

    var start = run.start
    while start < run.end {
      invariant parts.sum(one => faces_in(one)) + faces_in(part)
        == faces_in(runs[..i]) + start - run.start

      end = start + min(run.end - start, room)
      part.push(Run { start, end })
      room -= end - start
      start = end
      if room == 0 {
        parts.push(part.take())
        room = size.ceil_div(4)
      }
    }
  }

  if not part.is_empty() { parts.push(part) }
  parts
}

spec fn is_cut_from(part: [Run], runs: [Run]) -> Bool {
  every cut in part { runs.any(run => cut.end <= run.end) }
}

// Returns a patch as a mesh of its own, so that a copy places each of its points just once.
// `local_ids` is scratch space, which has 1 more than each point's id in the patch, or else 0.
fn cut_out(model: Mesh, runs: [Run], edit local_ids: List<PointId>) -> Mesh {
  proved require model.is_valid_within_limits() and (every id in local_ids { id == 0 })
  proved require faces_in(runs) <= mesh.max_faces
    and (every run in runs { run.end <= model.faces.size })
  claim never panics
  claim result.is_valid_with_few_points() and result.faces.size == faces_in(runs)
  claim every id in local_ids { id == 0 }

  if local_ids.size < model.points.count() { local_ids = List.filled(2 * model.points.count(), 0) }
  var faces = List<Face>()
  for run in runs { faces.extend(model.faces[run.start..run.end]) }

  ids = renumber(edit faces, edit local_ids, proof_only(model.points.count()))
  var points = Points {}
  points.narrow.reserve_exact(ids.size)
  for i, id in ids {
    invariant points.count() == i
    invariant every other, local in local_ids {
      local == 0 or (i < local <= ids.size and ids[local - 1] == other)
    }

    local_ids[id] = 0
    points.push(model.points.at(id))
  }

  // Seams between copies would otherwise multiply, until a patch had twice the points that it
  // needs.
  var patch = Mesh { points, faces }
  if patch.faces.size >= 1024 and 8 * ids.size > 5 * patch.faces.size { welding.weld(edit patch) }
  patch
}

// Numbers the faces' points in the order that they're first used, and returns their old ids.
inline fn renumber(
  edit faces: [Face],
  edit local_ids: [PointId],
  point_count: ProofOnly<Int>,
) -> List<PointId> {
  proved require faces.size <= mesh.max_faces and mesh.uses_only(faces, point_count)
  proved require point_count <= local_ids.size and (every id in local_ids { id == 0 })
  claim never panics
  claim result.size <= 3 * faces.size and mesh.uses_only(faces, result.size)
  claim are_numbered(result, result.size, local_ids, point_count)

  var ids = List.filled(3 * faces.size, PointId(0)), count = PointId(0)
  for i in 0..faces.size {
    [a, b, c] = faces[i]
    first = number(a, edit ids, edit count, edit local_ids, point_count)
    second = number(b, edit ids, edit count, edit local_ids, point_count)
    third = number(c, edit ids, edit count, edit local_ids, point_count)
    faces[i] = [first, second, third]
  }

  ids.truncate(count)
  ids
}

inline fn number(
  id: PointId,
  edit ids: [PointId],
  edit count: PointId,
  edit local_ids: [PointId],
  point_count: ProofOnly<Int>,
) -> PointId {
  proved require id < point_count <= local_ids.size and count < ids.size <= mesh.max_points
  proved require are_numbered(ids, count, local_ids, point_count)
  claim never panics
  claim result < count and old count <= count <= old count + 1
  claim are_numbered(ids, count, local_ids, point_count)

  ids[count] = id
  edit local = local_ids[id]
  is_new = u32(local == 0)
  count += is_new
  local |= is_new * count
  local - 1
}

spec fn are_numbered(ids: [PointId], count: Int, local_ids: [PointId], point_count: Int) -> Bool {
  count <= ids.size
    and (every i in 0..count { ids[i] < point_count })
    and (every id, local in local_ids { local == 0 or (local <= count and ids[local - 1] == id) })
}

fn place_points(pieces: [Mesh], placement: Placement, edit points: Points) fails Damaged {
  proved require points.count() + points_in(pieces) <= mesh.max_points
  claim never panics
  claim if succeeds { points.count() == (old points).count() + points_in(pieces) }

  for piece in pieces { add_placed(piece.points, placement, edit points) }
}

spec fn points_in(pieces: [Mesh]) -> Int { pieces.sum(piece => piece.points.count()) }

fn add_placed(patch: Points, placement: Placement, edit points: Points) fails Damaged {
  spec first = (old points).count()
  claim points.starts_with(old points)
  claim if succeeds {
    points.count() == first + patch.count()
      and (every id in 0..patch.count() { points.at(first + id) == placement.apply(patch.at(id)) })
  }

  mover = Mover.new(placement)
  narrow = patch.narrow[..]
  for id in 0..narrow.size {
    invariant points.starts_with(old points) and points.count() == first + id
    invariant every i in 0..id { points.at(first + i) == placement.apply(patch.at(i)) }

    proof point_list.movers_follow_placements(placement, narrow, id, id)
    points.push(Point.of(mover.apply(narrow, id)) else fail Damaged {})
  }

  for id, point in patch.wide {
    invariant points.starts_with(old points) and points.count() == first + narrow.size + id

    points.push(Point.of(placement.apply(point)) else fail Damaged {})
  }
}

fn place_faces_in_parallel(pieces: [Mesh], placement: Placement, first: Size, edit faces: [Face]) {
  proved require are_pieces(pieces, faces.size) and first + points_in(pieces) <= mesh.max_points
  claim never panics
  claim mesh.uses_only(faces, first + points_in(pieces))

  var face_starts: List<Int> = [0], firsts: List<Int> = [first]
  for i, piece in pieces {
    invariant every k in 0..=i {
      face_starts[k] == pieces[..k].sum(one => one.faces.size)
        and firsts[k] == first + points_in(pieces[..k])
    }

    face_starts.push(face_starts[i] + piece.faces.size)
    firsts.push(firsts[i] + piece.points.count())
  }

  prove every k in 0..pieces.size {
    first <= firsts[k] and firsts[k] + pieces[k].points.count() <= first + points_in(pieces)
  }

  parallel.parts(edit faces, face_starts, (k, edit part) => {
    place_faces(pieces[k], placement, PointId(firsts[k]), edit part)
  })
}

fn place_faces(patch: Mesh, placement: Placement, first: PointId, edit faces: [Face]) {
  require faces.size == patch.faces.size
  proved require patch.is_valid_with_few_points()
    and first + patch.points.count() <= mesh.max_points
  claim never panics
  claim mesh.uses_only(faces, first + patch.points.count())
  claim every i, face in patch.faces {
    faces[i][0] == first + face[0]
      and faces[i][1] == first + face[if placement.reverses_corners() { 2 } else { 1 }]
      and faces[i][2] == first + face[if placement.reverses_corners() { 1 } else { 2 }]
  }

  if placement.reverses_corners() {
    for i, [a, b, c] in patch.faces { faces[i] = [first + a, first + c, first + b] }
  } else {
    for i, [a, b, c] in patch.faces { faces[i] = [first + a, first + b, first + c] }
  }
}
