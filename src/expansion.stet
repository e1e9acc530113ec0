// Makes the copies that a packed file's repeats describe.
import parallel
import ./bins
import ./geometry { Placement, Point }
import ./mesh { Face, Mesh, PointId }
import ./point_list { Mover, Points }
import ./range_coder { Damaged }
import ./repeats { Repeat, Run }
import ./welding

// Adds each repeat's copies to the stored faces. Every copy gets new points, in the order that its
// patch first uses them. The work on a patch of `large_size` faces is shared among the cores.
pub fn expand(take stored: Mesh, repeats: [Repeat], large_size: Size = 1 << 15) -> Mesh
    fails Damaged {
  var model = stored, made = model.faces.size, local_ids = List<PointId>()
  added = repeats.sum(repeat => repeat.patch_size() * repeat.copies.size)
  if added > made {
    // A new list of zeros costs nothing until each core writes its own part.
    var faces = List.filled(made + added, [PointId(0); 3])
    faces[..made].copy_from(model.faces)
    model.faces = faces
  } else {
    model.faces.grow_by(added, [0; 3])
  }

  model.points.narrow.reserve(added)
  for repeat in repeats {
    size = repeat.patch_size()
    is_large = size >= large_size
    pieces: List<Mesh> = if is_large {
      parallel.map(quarters(repeat.patch, size), runs => {
        var own_ids = List<PointId>()
        cut_out(model, runs, edit own_ids)
      })
    } else {
      [cut_out(model, repeat.patch, edit local_ids)]
    }

    for placement in repeat.copies {
      first = model.points.count()
      edit faces = model.faces[made..made + size]
      if is_large {
        _ = parallel.both_complete(
          () => place_points(pieces, placement, edit model.points),
          () => place_faces_in_parallel(pieces, placement, first, edit faces),
        )
      } else {
        place_points(pieces, placement, edit model.points)
        place_faces(pieces[0].faces, placement, PointId(first), edit faces)
      }

      made += size
    }
  }

  model
}

// Cuts a patch into four of about one size.
fn quarters(runs: [Run], size: Size) -> List<List<Run>> {
  var parts = List<List<Run>>(), room = 0
  for run in runs {
    var start = run.start
    while start < run.end {
      if room == 0 {
        parts.push([])
        room = size.ceil_div(4)
      }

      end = min(run.end, start + room)
      parts[parts.size - 1].push(Run { start, end })
      room -= end - start
      start = end
    }
  }

  parts
}

// Returns a patch as a mesh of its own, so that a copy places each of its points just once.
// `local_ids` is scratch space, which has 1 more than each point's id in the patch, or else 0.
fn cut_out(model: Mesh, runs: [Run], edit local_ids: List<PointId>) -> Mesh {
  if local_ids.size < model.points.count() { local_ids = List.filled(2 * model.points.count(), 0) }
  var faces = List<Face>(), count = PointId(0)
  for run in runs { faces.extend(model.faces[run.start..run.end]) }

  var ids = List.filled(min(3 * faces.size, model.points.count()) + 1, PointId(0))
  for edit face in faces {
    for edit corner in face {
      ids[count] = corner
      edit local = local_ids[corner]
      is_new = u32(local == 0)
      count += is_new
      local |= is_new * count
      corner = local - 1
    }
  }

  var points = Points {}
  points.narrow.reserve_exact(count)
  for id in ids[..count] {
    local_ids[id] = 0
    points.push(model.points.at(id))
  }

  // Seams between copies would otherwise multiply, until a patch had twice the points that it
  // needs.
  var patch = Mesh { points, faces }
  if patch.faces.size >= 1024 and 8 * Int(count) > 5 * patch.faces.size { welding.weld(edit patch) }
  patch
}

fn place_points(pieces: [Mesh], placement: Placement, edit points: Points) fails Damaged {
  for piece in pieces { add_placed(piece.points, placement, edit points) }
}

fn add_placed(patch: Points, placement: Placement, edit points: Points) fails Damaged {
  spec first = (old points).count()
  claim points.starts_with(old points)
  claim if succeeds {
    points.count() == first + patch.count()
      and (every id in 0..patch.count() { points.at(first + id) == placement.apply(patch.at(id)) })
  }

  mover = Mover.new(placement)
  narrow = patch.narrow[..]
  for id in 0..narrow.size {
    invariant points.starts_with(old points) and points.count() == first + id
    invariant every i in 0..id { points.at(first + i) == placement.apply(patch.at(i)) }

    proof point_list.movers_follow_placements(placement, narrow, id, id)
    points.push(Point.of(mover.apply(narrow, id)) else fail Damaged {})
  }

  for id, point in patch.wide {
    invariant points.starts_with(old points) and points.count() == first + narrow.size + id
    invariant every i in 0..narrow.size + id {
      points.at(first + i) == placement.apply(patch.at(i))
    }

    points.push(Point.of(placement.apply(point)) else fail Damaged {})
  }
}

fn place_faces_in_parallel(pieces: [Mesh], placement: Placement, first: Size, edit faces: [Face]) {
  points_before = bins.bounds(pieces.size, k => pieces[k].points.count())
  parallel.parts(
    edit faces,
    bins.bounds(pieces.size, k => pieces[k].faces.size),
    (k, edit part) => {
      place_faces(pieces[k].faces, placement, PointId(first + points_before[k]), edit part)
    },
  )
}

fn place_faces(patch: [Face], placement: Placement, first: PointId, edit faces: [Face]) {
  require faces.size == patch.size
  claim every i, face in patch {
    faces[i][0] == first + face[0]
      and faces[i][1] == first + face[if placement.reverses_corners() { 2 } else { 1 }]
      and faces[i][2] == first + face[if placement.reverses_corners() { 1 } else { 2 }]
  }

  if placement.reverses_corners() {
    for i, [a, b, c] in patch { faces[i] = [first + a, first + c, first + b] }
  } else {
    for i, [a, b, c] in patch { faces[i] = [first + a, first + b, first + c] }
  }
}
