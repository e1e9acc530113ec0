// Sorts a model's points by x, then y, then z, and merges those that are in one place.
import parallel
import sorted/numbers
import ./bins
import ./geometry { Point, Vector }
import ./mesh { PointId }
import ./point_list { Points }

// Returns the points in order with no repeats, and where each of the given ones is among them.
pub fn distinct(points: Points) -> (Points, List<PointId>) {
  count = points.count()
  keys = Keys.new(points)
  splitters = choose_splitters(points, keys)
  batches = bins.map_batches(count, (start, end) => {
    keyed = List.filled_by(end - start, i => {
      key = keys.of(points.at(start + i))
      Keyed { key, id: PointId(start + i), bin: bin_of(splitters, key) }
    })

    bins.sort(keyed, bin_count, item => Int(item.bin))
  })

  ranked = parallel.filled_by(bin_count, bin => rank(points, keys, bins.collect(batches, bin)))
  starts = bins.bounds(bin_count, bin => ranked[bin].firsts.size)
  var ranks = List.filled(count, PointId(0))
  shift = bins.part_shift(count)
  ranks.parallel_chunks(1 << shift, (first, edit part) => {
    for bin, one in ranked {
      for (id, local) in one.ranks.get(first >> shift) {
        part[Int(id) - first] = PointId(starts[bin] + Int(local))
      }
    }
  })

  (points.select(bins.joined(parallel.map(ranked, one => copy one.firsts))), ranks)
}

// A point's key is its place in the box around all of them, with the bits of x, y and z end to end
// as far as 64 will hold them. So a lower key means an earlier point.
type Keys { low: Vector, dropped: [Shift; 3], kept: [Shift; 3], is_exact: Bool }

type Shift = Int where 0 <= it < 64

fn Keys.new(points: Points) -> Keys {
  (low, high) = points.bounds()
  var keys = Keys { low, dropped: [0; 3], kept: [0; 3], is_exact: true }, room = 64
  for axis in 0..3 {
    width = u64(high[axis] - low[axis]).bit_width()
    keys.kept[axis] = min(width, room)
    keys.dropped[axis] = width - keys.kept[axis]
    room -= keys.kept[axis]
    if keys.dropped[axis] > 0 { keys.is_exact = false }
  }

  keys
}

inline fn Keys.of(self, point: Point) -> u64 {
  var key = u64(0)
  for axis in 0..3 {
    key = (key << @kept[axis]) | (u64(point[axis] - @low[axis]) >> @dropped[axis])
  }

  key
}

type Keyed { key: u64, id: PointId, bin: u8 }

const bin_count = 256

// Returns the lowest key of each bin. They come from a sample, since many points may share a plane.
fn choose_splitters(points: Points, keys: Keys) -> [u64; bin_count] {
  size = min(points.count(), 16 * bin_count)
  sample = List.filled_by(size, i => keys.of(points.at(i * points.count() / size))).sorted()
  var splitters = [u64(0); bin_count]
  if size > 0 {
    for bin in 1..bin_count { splitters[bin] = sample[bin * size / bin_count] }
  }

  splitters
}

inline fn bin_of(splitters: [u64; bin_count], key: u64) -> u8 {
  var bin = 0
  for bit in reverse 0..8 { bin += Int(splitters[bin + (1 << bit)] <= key) << bit }
  u8(bin)
}

// `firsts` has an id for each of a bin's distinct points, in order. `ranks` pairs each id with its
// place among those, and is sorted by the id's part.
type Ranked { firsts: List<PointId>, ranks: bins.Bins<(PointId, u32)> }

fn rank(points: Points, keys: Keys, items: [Keyed]) -> Ranked {
  var low = u64.max_value(), high = u64(0)
  for item in items { (low, high) = (min(low, item.key), max(high, item.key)) }

  // To be sorted as plain numbers, the keys make room for an index.
  index_bits = u64(items.size).bit_width()
  dropped = max(high.saturating_sub(low).bit_width() + index_bits - 64, 0)
  var order =
    List.filled_by(items.size, i => ((items[i].key - low) >> dropped << index_bits) | u64(i))
  numbers.sort_u64s(edit order)

  var firsts = List<PointId>(), ranks = items.map(item => (item.id, u32(0)))
  mask = (u64(1) << index_bits) - 1
  is_exact = keys.is_exact and dropped == 0
  var start = 0
  while start < order.size {
    var end = start + 1
    while end < order.size and (order[end] ^ order[start]) <= mask { end += 1 }
    edit tied = order[start..end]
    if not is_exact and tied.size > 1 {
      tied.sort_with(
        (a, b) => geometry.is_before(
          points.at(items[Int(a & mask)].id),
          points.at(items[Int(b & mask)].id),
        )
      )
    }

    for i, entry in tied {
      edit ranked = ranks[Int(entry & mask)]
      if i == 0 or not is_exact and points.at(ranked.0) != points.at(firsts[firsts.size - 1]) {
        firsts.push(ranked.0)
      }

      ranked.1 = u32(firsts.size - 1)
    }

    start = end
  }

  shift = bins.part_shift(points.count())
  Ranked {
    firsts,
    ranks: bins.sort(ranks, bins.part_count(points.count()), ((id, _)) => Int(id) >> shift),
  }
}
