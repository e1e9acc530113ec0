// Merges the points of a mesh that are in one place.
import parallel
import ./bins { Bins }
import ./geometry { Point }
import ./mesh { Face, Mesh, PointId }
import ./point_list { Points, hash }

// Keeps the first of the points in each place, in their order, and leaves the triangles as they
// are.
pub fn weld(edit model: Mesh) {
  proved require model.is_valid_within_limits()
  claim never panics
  claim mesh.has_same_corners(model, old model) and model.is_valid_within_limits()
  claim if (old model).is_valid_with_few_points() { model.is_valid_with_few_points() }

  repeated = repeated_points(model.points)
  if repeated.all(list => list.is_empty()) { return }

  (kept, ids) = numbered(model.points, repeated)
  model.points = model.points.select(kept)
  renumber(edit model.faces, ids)
}

// A point, and an earlier one in the same place.
type Twins = (PointId, PointId)

spec fn are_twins(points: Points, pairs: [Twins]) -> Bool {
  every pair in pairs {
    pair.1 < pair.0 < points.count() and points.at(pair.0) == points.at(pair.1)
  }
}

// Returns the points that are kept, and each point's place among them.
fn numbered(points: Points, repeated: [List<Twins>]) -> (List<PointId>, List<PointId>) {
  proved require points.count() <= mesh.max_points
  proved require every list in repeated { are_twins(points, list) }
  claim never panics
  claim result.0.size <= points.count() and result.1.size == points.count()
  claim every id in result.0 { id < points.count() }
  claim every id, place in result.1 {
    place < result.0.size and points.at(result.0[place]) == points.at(id)
  }

  // Until a point gets its new id, this has 1 more than the id of the first in its place, or 0.
  var ids = List.filled(points.count(), PointId(0)), kept = List<PointId>(), unique = ids.size
  for list in repeated {
    invariant every id in 0..ids.size { is_marked(points, id, ids[id]) }

    unique = max(unique - list.size, 0)
    for (id, first) in list { ids[id] = first + 1 }
  }

  kept.reserve_exact(unique)
  for id in 0..ids.size {
    if ids[id] == 0 {
      ids[id] = PointId(kept.size)
      kept.push(PointId(id))
    } else {
      ids[id] = ids[ids[id] - 1]
    }
  }

  (kept, ids)
}

spec fn is_marked(points: Points, id: Int, mark: Int) -> Bool {
  mark == 0 or (0 < mark <= id < points.count() and points.at(mark - 1) == points.at(id))
}

pub fn renumber(edit faces: [Face], ids: [PointId]) {
  proved require mesh.uses_only(faces, ids.size)
  claim never panics
  claim every i in 0..faces.size {
    every k in 0..3 { faces[i][k] == ids[(old faces)[i][k]] }
  }

  faces.parallel_each((_, edit face) => { face = [ids[face[0]], ids[face[1]], ids[face[2]]] })
}

data Hashed { hash: u32, id: PointId }

// Pairs each point that isn't the first in its place with the one that is.
fn repeated_points(points: Points) -> List<List<Twins>> {
  require points.count() <= mesh.max_points
  claim never panics
  claim every list in result { are_twins(points, list) }

  bin_bits = u64(bins.part_count(points.count())).bit_width()
  batches = bins.map_batches(points.count(), (start, end) => hashed(points, start, end, bin_bits))
  prove every batch in batches {
    batch.count() == 1 << bin_bits and batch.items.size <= points.count() / 64 + 8
  }

  prove batches.sum(batch => batch.items.size) <= batches.size * (points.count() / 64 + 8)
  parallel.filled_by(1 << bin_bits, bin => repeated_among(points, bins.collect(batches, bin)))
}

fn hashed(points: Points, start: Size, end: Size, bin_bits: Int) -> Bins<Hashed> {
  require start <= end <= points.count() <= mesh.max_points, 0 <= bin_bits <= 32
  claim never panics
  claim result.count() == 1 << bin_bits and result.items.size == end - start
  claim every item in result.items { item.id < end }

  items = List.filled_by(end - start, i => {
    Hashed { hash: u32(hash(points.at(start + i)) >> 32), id: PointId(start + i) }
  })

  bins.sort(items, 1 << bin_bits, item => Int(item.hash) >> (32 - bin_bits))
}

// A file can pick its points' hashes. So a point that finds this many slots taken goes in a Map,
// which is slower but can't be crowded.
const max_probes = 16

fn repeated_among(points: Points, items: [Hashed]) -> List<Twins> {
  proved require items.size < u32.max_value() and (every item in items { item.id < points.count() })
  claim never panics
  claim are_twins(points, result)

  // A hash table with linear probing, whose slots count items from 1.
  var slots = List.filled(4 << u64(items.size).bit_width(), u32(0))
  var repeated = List<Twins>(), spilled = Map<Point, PointId>()
  mask = slots.size - 1
  for i, item in items {
    invariant every point, id in spilled { points.has_at(id, point) }

    for step in 0..=max_probes {
      if step == max_probes {
        first = spilled.get_or_insert(points.at(item.id), item.id)
        if first < item.id { repeated.push((item.id, first)) }
        break
      }

      slot = (Int(item.hash) + step) & mask
      if slots[slot] == 0 {
        slots[slot] = u32(i + 1)
        break
      }

      other = items[slots[slot] - 1]
      if other.hash == item.hash and points.at(other.id) == points.at(item.id) {
        if other.id < item.id { repeated.push((item.id, other.id)) }
        break
      }
    }
  }

  repeated
}
