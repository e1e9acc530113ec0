// Unpacks a file's body in stages, so that packing can check its bytes while it writes them.
//
// Each stage ends at a fixed place in the body, and sees no byte beyond it. So a body goes through
// the very same calls whether it came all at once or a little at a time.
import ./codes { NumberCode }
import ./differences
import ./expansion
import ./mesh { Mesh }
import ./range_coder { Bookmark, Damaged, Decoder }
import ./repeats { Repeat }

// The model's first faces are the stored ones, and the repeats made the rest. The copies have
// points of their own, even where they touch.
pub data Unpacked { model: Mesh, stored_count: Size, repeats: List<Repeat> }

const stage_size = 1 << 12

// The reader makes room by how many bytes it has seen, so it waits for this many or for the end.
const first_stage_end = 16 * stage_size

// What a body unpacks to, or none if it's damaged.
pub spec fn outcome(body: [u8]) -> Unpacked? {
  last_stage(try after_stages(body[..body.size - body.size % stage_size]), body)
}

spec fn after_stages(start: [u8]) -> Progress? {
  decreases start.size

  if start.size < stage_size { return Progress {} }
  next_stage(try after_stages(start[..start.size - stage_size]), start)
}

// `early` is the start of the body. `progress` is none once that's known to be damaged.
pub type Unpacking {
  pub readonly early: List<u8> = [],
  done: Size = 0,
  progress: Progress? = Progress {},
}
  claim @done <= @early.size and @done % stage_size == 0
  claim @progress == after_stages(@early[..@done])

pub fn Unpacking.new() -> Unpacking {
  claim result.early.is_empty()

  Unpacking {}
}

pub fn Unpacking.add(edit self, more: [u8]) { @early.extend(more) }

// Goes through as many stages as the early bytes hold.
pub fn Unpacking.read_early(edit self) {
  @progress = catch_up(@progress.take(), @done, @early)
  @done = @early.size - @early.size % stage_size
}

// Returns none if the body is damaged, or doesn't start with the early bytes.
pub fn Unpacking.finish(take self, body: [u8]) -> Unpacked? {
  claim result == if body.starts_with(@early) { outcome(body) } else { none }

  if not body.starts_with(@early) { return none }
  last_stage(try catch_up(take @progress, @done, body), body)
}

fn catch_up(take from: Progress?, done: Size, known: [u8]) -> Progress? {
  proved require done <= known.size and done % stage_size == 0
  proved require from == after_stages(known[..done])
  claim result == after_stages(known[..known.size - known.size % stage_size])

  var progress = from, end = done
  while end + stage_size <= known.size {
    invariant end % stage_size == 0 and progress == after_stages(known[..end])

    end += stage_size
    progress = if take progress is some(sound) { next_stage(sound, known[..end]) } else { none }
  }

  progress
}

type Progress { begun: Begun? = none }

type Begun { stored: differences.Reader, bookmark: Bookmark }

fn Begun.new(known: [u8]) -> Begun fails Damaged {
  var decoder = Decoder.new(known), count_code = NumberCode.new()
  stored_count = count_code.read(edit decoder)
  if stored_count > mesh.max_faces { fail Damaged {} }
  Begun {
    stored: differences.Reader.new(stored_count, known.size),
    bookmark: decoder.bookmark(known),
  }
}

// Reads as many of the stored faces as the known bytes are sure to hold.
fn next_stage(take progress: Progress, known: [u8]) -> Progress? {
  if known.size < first_stage_end { return progress }
  {
    var begun = (take progress.begun) else Begun.new(known)
    var decoder = Decoder.resume(known, begun.bookmark)
    begun.stored.read(edit decoder, margin: differences.longest_step)
    begun.bookmark = decoder.bookmark(known)
    Progress { begun }
  } catch Damaged(_) {
    none
  }
}

fn last_stage(take progress: Progress, body: [u8]) -> Unpacked? {
  decode(body, (take progress.begun) else Begun.new(body)) catch Damaged(_) { none }
}

fn decode(body: [u8], take begun: Begun) -> Unpacked fails Damaged {
  var decoder = Decoder.resume(body, begun.bookmark), reader = take begun.stored
  reader.read(edit decoder)
  stored = reader.finish()
  stored_count = stored.faces.size
  listed = repeats.read(edit decoder, stored_count)
  if not decoder.is_at_end() { fail Damaged {} }
  Unpacked { model: expansion.expand(stored, listed), stored_count, repeats: listed }
}
