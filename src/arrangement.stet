// Turns the copies that the search found into repeats, numbered as the packed file needs them.
import parallel
import sorted/numbers
import ./bins
import ./geometry { Placement }
import ./growth { Pair }
import ./mesh { FaceId }
import ./repeats { Repeat, Run }
import ./search { Copied }
import ./surface { face_of }

pub data Arrangement {
  repeats: List<Repeat>,
  faces: List<FaceId>,  // All of the surface's faces, in the order that unpacking makes them.
}

// `stored` has the faces that aren't copies, in the order that they were written.
// The work on a copy of `large_size` faces is shared among the cores.
pub fn arrange(
  take stored: List<FaceId>,
  take copies: List<Copied>,
  large_size: Size = 1 << 15,
) -> Arrangement {
  var faces = stored, repeats = List<Repeat>()
  total = faces.size + copies.sum(copied => copied.pairs.size)
  faces.reserve_exact(total - faces.size)

  // Each face that's been made has its position here, plus 1.
  var places = List.filled(total, u32(0)), placed = 0
  for group in take grouped_by_patch(copies) {
    for position in placed..faces.size {
      if faces.get(position + 16) is some(later) { places.prefetch(later) }
      places[faces[position]] = u32(position + 1)
    }

    placed = faces.size
    var repeat = Repeat { patch: [], copies: group.map(copied => copied.placement) }
    for copied in take group {
      // Each copy's faces are made in the order of its patch's.
      order = in_order_of_sources(copied.pairs, places, placed, large_size)
      if order.first() is some(first) and first >> 32 == 0 {
        panic("a patch is used before it's made")
      }

      if repeat.patch.is_empty() { repeat.patch = runs_of(order) }
      for entry in order { faces.push(u32.wrap(entry)) }
    }

    repeats.push(repeat)
  }

  Arrangement { repeats, faces }
}

// A source's place in the high half, and its target in the low half.
type Entry = u64

fn in_order_of_sources(pairs: [Pair], places: [u32], made: Size, large_size: Size) -> List<Entry> {
  if pairs.size < large_size {
    var order = entries(pairs, places)
    numbers.sort_u64s(edit order)
    return order
  }

  (shift, count) = (bins.part_shift(made + 1), bins.part_count(made + 1))
  batches = bins.map_batches(pairs.size, (start, end) => {
    bins.sort(entries(pairs[start..end], places), count, entry => Int(entry >> 32) >> shift)
  })

  // No two entries have one place, so a part is sorted by putting each in the slot for its place.
  var order = List.filled(pairs.size, Entry(0))
  parallel.parts(edit order, bins.bin_bounds(batches, count), (bin, edit part) => {
    if part.is_empty() { return }
    var slots = List.filled(1 << shift, Entry(0)), filled = 0
    for batch in batches {
      for entry in batch.get(bin) { slots[Int(entry >> 32) - (bin << shift)] = entry }
    }

    for entry in slots {
      part[filled] = entry
      filled += Int(entry != 0)
      if filled == part.size { break }
    }
  })

  order
}

fn entries(pairs: [Pair], places: [u32]) -> List<Entry> {
  pairs.map(pair => (u64(places[face_of(pair.source)]) << 32) | u64(face_of(pair.target)))
}

// Groups the copies that have the same patch.
//
// When a copy was found, its patch had only faces that are stored or were removed later. So the
// groups go from the last found to the first. It's safe to make a copy early, with its group, since
// its patch is ready by then.
fn grouped_by_patch(take copies: List<Copied>) -> List<List<Copied>> {
  var groups = List<List<Copied>>()
  var group_of = Map<(Size, List<FaceId>), Size>()
  var with_size = Map<Size, Int>()
  for copied in copies { with_size.increment(copied.pairs.size) }
  while copies.pop() is some(copied) {
    // A patch needn't be spelled out if no other has its size.
    var sources = List<FaceId>()
    if with_size[copied.pairs.size] > 1 { sources = copied.pairs.map(pair => face_of(pair.source)) }
    numbers.sort_u32s(edit sources)
    index = group_of.get_or_insert((copied.pairs.size, sources), groups.size)
    if index == groups.size { groups.push([]) }
    groups[index].push(copied)
  }

  // This puts copies that are in a row next to each other, where they cost least.
  for edit group in groups { group.sort_by(copied => sort_key(copied.placement)) }
  groups
}

fn sort_key(placement: Placement) -> (Bool, Int, Int, Int, Int) {
  [x, y, z] = placement.offset
  (placement.is_inside_out, placement.symmetry, x, y, z)
}

fn runs_of(order: [Entry]) -> List<Run> {
  var runs = List<Run>(), start = 0
  for end in 1..=order.size {
    if end < order.size and order[end] >> 32 == (order[end - 1] >> 32) + 1 { continue }
    runs.push(Run { start: Int(order[start] >> 32) - 1, end: Int(order[end - 1] >> 32) })
    start = end
  }

  runs
}
