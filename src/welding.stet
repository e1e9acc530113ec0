// Merges the points of a mesh that are in one place.
import parallel
import ./bins
import ./mesh { Mesh, PointId }
import ./point_list { Points, hash }

// Keeps the first of the points in each place, in their order, and leaves the triangles as they
// are.
pub fn weld(edit model: Mesh) {
  repeated = repeated_points(model.points)
  if repeated.all(list => list.is_empty()) { return }

  // Until a point gets its new id, this has 1 more than the id of the first in its place, or 0.
  var ids = List.filled(model.points.count(), PointId(0)), kept = List<PointId>()
  for list in repeated {
    for (id, first) in list { ids[id] = first + 1 }
  }

  kept.reserve_exact(ids.size - repeated.sum(list => list.size))
  for id in 0..ids.size {
    if ids[id] == 0 {
      ids[id] = PointId(kept.size)
      kept.push(PointId(id))
    } else {
      ids[id] = ids[ids[id] - 1]
    }
  }

  // Packing's own check compares with the welded model, so this step has to check itself.
  welded = model.points.select(kept)
  has_moved = bins.map_batches(ids.size, (start, end) => {
    var moved = false
    for id in start..end { moved |= welded.at(ids[id]) != model.points.at(id) }
    moved
  })

  if has_moved.has(true) { panic("welding moved a point") }
  model.points = welded
  model.faces.parallel_chunks(1 << 14, (_, edit faces) => {
    for edit face in faces { face = [ids[face[0]], ids[face[1]], ids[face[2]]] }
  })
}

data Hashed { hash: u32, id: PointId }

// Pairs each point that isn't the first in its place with the one that is.
fn repeated_points(points: Points) -> List<List<(PointId, PointId)>> {
  bin_bits = u64(bins.part_count(points.count())).bit_width()
  batches = bins.map_batches(points.count(), (start, end) => {
    hashed = List.filled_by(end - start, i => {
      Hashed { hash: u32(hash(points.at(start + i)) >> 32), id: PointId(start + i) }
    })

    bins.sort(hashed, 1 << bin_bits, item => Int(item.hash) >> (32 - bin_bits))
  })

  parallel.filled_by(1 << bin_bits, bin => repeated_among(points, bins.collect(batches, bin)))
}

fn repeated_among(points: Points, items: [Hashed]) -> List<(PointId, PointId)> {
  // A hash table with linear probing, whose slots count items from 1.
  var slots = List.filled(4 << u64(items.size).bit_width(), u32(0))
  var repeated = List<(PointId, PointId)>()
  mask = slots.size - 1
  for i, item in items {
    var slot = Int(item.hash) & mask
    loop {
      if slots[slot] == 0 {
        slots[slot] = u32(i + 1)
        break
      }

      other = items[slots[slot] - 1]
      if other.hash == item.hash and points.at(other.id) == points.at(item.id) {
        repeated.push((item.id, other.id))
        break
      }

      slot = (slot + 1) & mask
    }
  }

  repeated
}
