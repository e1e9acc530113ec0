// Turns the copies that the search found into repeats, numbered as the packed file needs them.
import ./geometry { Placement }
import ./mesh { FaceId }
import ./repeats { Repeat, Run }
import ./search { Copied }
import ./surface { face_of }

pub data Arrangement {
  repeats: List<Repeat>,
  faces: List<FaceId>,  // All of the surface's faces, in the order that unpacking makes them.
}

// `stored` has the faces that aren't copies, in the order that they were written.
pub fn arrange(take stored: List<FaceId>, take copies: List<Copied>) -> Arrangement {
  var faces = stored
  var positions = List.filled(faces.size + copies.sum(copied => copied.pairs.size), not_made)
  for position, face in faces { positions[face] = FaceId(position) }

  var repeats = List<Repeat>()
  for group in grouped_by_patch(copies) {
    // Each copy's faces are made in the order of its patch's.
    var patch =
      List.filled_by(group[0].pairs.size, i => (positions[face_of(group[0].pairs[i].source)], i))
    patch.sort_by_int(((position, _)) => Int(position))
    if patch.last()?.0 == not_made { panic("a patch is used before it's made") }

    for copied in group {
      for (_, i) in patch {
        target = face_of(copied.pairs[i].target)
        positions[target] = FaceId(faces.size)
        faces.push(target)
      }
    }

    repeats.push(Repeat {
      patch: runs_of(patch.map(((position, _)) => position)),
      copies: group.map(copied => copied.placement),
    })
  }

  Arrangement { repeats, faces }
}

const not_made: FaceId = u32.max_value()

// Groups the copies that have the same patch, and lists each one's faces in the same order.
//
// When a copy was found, its patch had only faces that are stored or were removed later. So the
// groups go from the last found to the first. It's safe to make a copy early, with its group, since
// its patch is ready by then.
fn grouped_by_patch(take copies: List<Copied>) -> List<List<Copied>> {
  var groups = List<List<Copied>>(), group_of = Map<List<FaceId>, Size>()
  while copies.pop() is some(last) {
    var copied = last
    copied.pairs.sort_by_int(pair => Int(pair.source))
    index = group_of.get_or_insert(copied.pairs.map(pair => face_of(pair.source)), groups.size)
    if index == groups.size { groups.push([]) }
    groups[index].push(copied)
  }

  // This puts copies that are in a row next to each other, where they cost least.
  for edit group in groups { group.sort_by(copied => sort_key(copied.placement)) }
  groups
}

fn sort_key(placement: Placement) -> (Bool, Int, Int, Int, Int) {
  [x, y, z] = placement.offset
  (placement.is_inside_out, placement.symmetry, x, y, z)
}

fn runs_of(rising: [FaceId]) -> List<Run> {
  var runs = List<Run>()
  for position in rising {
    if edit runs.last() is some(run) and run.end == position {
      run.end += 1
    } else {
      runs.push(Run { start: position, end: Int(position) + 1 })
    }
  }

  runs
}
