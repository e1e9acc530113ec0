// Finds the face that begins each piece of the stored surface, which is the first in the standard
// order that has yet to be written.
import sorted/numbers
import ./bins
import ./face_order { Keyed, face_in, is_tied }
import ./mesh { FaceId }
import ./surface { Surface }

// One piece often has nearly all of the faces. So this many scans look just for the lowest key,
// before the faces that are left are sorted.
const quick_scans = 3

// `queue` is in order of keys. The faces in `tied` came before those, and the earliest is last.
pub type Starts { queue: List<Keyed> = [], taken: Size = 0, tied: List<Keyed> = [], scans: Int = 0 }

pub fn Starts.new() -> Starts { Starts {} }

// A face that has stopped waiting mustn't start again.
pub fn Starts.next(edit self, model: Surface, is_waiting: [Bool]) -> FaceId? {
  loop {
    while @tied.pop() is some(keyed) {
      if is_waiting[face_in(keyed)] { return face_in(keyed) }
    }

    if @taken == @queue.size { @scan(model, is_waiting) }
    first = copy (try @queue.get(@taken))
    while @queue.get(@taken) is some(keyed) and is_tied(keyed, first) {
      if is_waiting[face_in(keyed)] { @tied.push(keyed) }
      @taken += 1
    }

    if @tied.size > 1 { model.sort(edit @tied) }
    @tied.reverse()
  }
}

fn Starts.scan(edit self, model: Surface, is_waiting: [Bool]) {
  is_quick = @scans < quick_scans
  @scans += 1
  @taken = 0
  @queue = bins
    .map_batches(is_waiting.size, (start, end) => {
      var found = List<Keyed>(), limit = u64.max_value()
      for face in start..end {
        if not is_waiting[face] { continue }
        keyed = model.keyed(FaceId(face))
        if keyed > limit { continue }
        found.push(keyed)
        if is_quick { limit = keyed | 0xffff_ffff }
      }

      found.into_filtered(keyed => keyed <= limit)
    })
    .flatten()

  numbers.sort_u64s(edit @queue)
  if is_quick {
    @queue.truncate(@queue.partition_point(keyed => is_tied(keyed, @queue[0])))
  }
}
