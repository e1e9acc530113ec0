// Merges the points of a mesh that are in one place.
import parallel
import ./bins
import ./mesh { Face, Mesh, PointId }
import ./point_list { Points, hash }

// Keeps the first of the points in each place, in their order, and leaves the triangles as they
// are.
pub fn weld(edit model: Mesh) {
  claim mesh.has_same_corners(model, old model)

  repeated = repeated_points(model.points)
  if repeated.all(list => list.is_empty()) { return }

  // Until a point gets its new id, this has 1 more than the id of the first in its place, or 0.
  var ids = List.filled(model.points.count(), PointId(0)), kept = List<PointId>()
  for list in repeated {
    for (id, first) in list { ids[id] = first + 1 }
  }

  kept.reserve_exact(ids.size - repeated.sum(list => list.size))
  for id in 0..ids.size {
    if ids[id] == 0 {
      ids[id] = PointId(kept.size)
      kept.push(PointId(id))
    } else {
      ids[id] = ids[ids[id] - 1]
    }
  }

  // The claim rests on this check, and not on how the points were found.
  welded = model.points.select(kept)
  if not stays_in_place(model.points, welded, ids) { panic("welding moved a point") }
  model.points = welded
  renumber(edit model.faces, ids)
}

fn stays_in_place(points: Points, welded: Points, ids: [PointId]) -> Bool {
  require ids.size == points.count()
  claim if result {
    every id in 0..ids.size {
      ids[id] < welded.count() and welded.at(ids[id]) == points.at(id)
    }
  }

  verdicts = parallel.filled_by(ids.size.ceil_div(block_size), block => {
    start = block * block_size
    all_stay(points, welded, ids, start, min(start + block_size, ids.size))
  })

  prove every id in 0..ids.size {
    if verdicts[id / block_size] {
      ids[id] < welded.count() and welded.at(ids[id]) == points.at(id)
    }
  }

  not verdicts.has(false)
}

const block_size = 1 << 14

fn all_stay(points: Points, welded: Points, ids: [PointId], start: Size, end: Size) -> Bool {
  require end <= ids.size, ids.size == points.count()
  claim result == (every id in start..end {
    ids[id] < welded.count() and welded.at(ids[id]) == points.at(id)
  })

  for id in start..end {
    if ids[id] >= welded.count() or welded.at(ids[id]) != points.at(id) { return false }
  }

  true
}

fn renumber(edit faces: [Face], ids: [PointId]) {
  claim every i in 0..faces.size { is_renumbered(faces[i], (old faces)[i], ids) }

  faces.parallel_chunks(block_size, (_, edit part) => renumber_part(edit part, ids))
}

inline fn renumber_part(edit faces: [Face], ids: [PointId]) {
  claim every i in 0..faces.size { is_renumbered(faces[i], (old faces)[i], ids) }

  for edit face in faces { face = [ids[face[0]], ids[face[1]], ids[face[2]]] }
}

spec fn is_renumbered(face: Face, was: Face, ids: [PointId]) -> Bool {
  every k in 0..3 { was[k] < ids.size and face[k] == ids[was[k]] }
}

data Hashed { hash: u32, id: PointId }

// Pairs each point that isn't the first in its place with the one that is.
fn repeated_points(points: Points) -> List<List<(PointId, PointId)>> {
  bin_bits = u64(bins.part_count(points.count())).bit_width()
  batches = bins.map_batches(points.count(), (start, end) => {
    hashed = List.filled_by(end - start, i => {
      Hashed { hash: u32(hash(points.at(start + i)) >> 32), id: PointId(start + i) }
    })

    bins.sort(hashed, 1 << bin_bits, item => Int(item.hash) >> (32 - bin_bits))
  })

  parallel.filled_by(1 << bin_bits, bin => repeated_among(points, bins.collect(batches, bin)))
}

fn repeated_among(points: Points, items: [Hashed]) -> List<(PointId, PointId)> {
  // A hash table with linear probing, whose slots count items from 1.
  var slots = List.filled(4 << u64(items.size).bit_width(), u32(0))
  var repeated = List<(PointId, PointId)>()
  mask = slots.size - 1
  for i, item in items {
    var slot = Int(item.hash) & mask
    loop {
      if slots[slot] == 0 {
        slots[slot] = u32(i + 1)
        break
      }

      other = items[slots[slot] - 1]
      if other.hash == item.hash and points.at(other.id) == points.at(item.id) {
        repeated.push((item.id, other.id))
        break
      }

      slot = (slot + 1) & mask
    }
  }

  repeated
}
