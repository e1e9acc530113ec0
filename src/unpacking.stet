// Unpacks a file's body in stages, so that packing can check its bytes while it writes them.
//
// Each stage ends at a fixed place in the body, and sees no byte beyond it. So a body goes through
// the very same calls whether it came all at once or a little at a time.
import ./archive { Version }
import ./codes { NumberCode }
import ./differences
import ./expansion
import ./mesh { Mesh }
import ./range_coder { Bookmark, Damaged, Decoder }
import ./repeats { Repeat }
import ./tagging { Tagging }

// The model's first faces are the stored ones, and the repeats made the rest. The copies have
// points of their own, even where they touch.
pub data Unpacked { model: Mesh, stored_count: Size, repeats: List<Repeat>, tagging: Tagging }

pub spec fn Unpacked.is_valid(self) -> Bool {
  @model.is_valid_within_limits() and @tagging.face_count() == @model.faces.size
}

// The file asks for more faces than the reader was told to allow.
pub data TooLarge {}

const stage_size = 1 << 12

// The reader makes room by how many bytes it has seen, so it waits for this many or for the end.
const first_stage_end = 16 * stage_size

// What a body unpacks to, or none if it's damaged.
pub spec fn outcome(body: [u8], version: Version) -> Unpacked? {
  with_copies(try stored_in(body), body, version)
}

// Whether a body asks for more faces than the limit.
pub spec fn exceeds(body: [u8], limit: Size) -> Bool {
  stores_more_than(limit, body)
    or (stored_in(body) is some(stored) and copies_more_than(limit, stored, body))
}

spec fn stored_in(body: [u8]) -> Stored? {
  last_stage(try after_stages(body[..body.size - body.size % stage_size]), body)
}

spec fn after_stages(start: [u8]) -> Progress? {
  decreases start.size
  claim if result is some(progress) {
    progress.begun is not some(begun) or begun.bookmark.at <= start.size
  }

  if start.size < stage_size { return Progress {} }
  next_stage(try after_stages(start[..start.size - stage_size]), start)
}

// `early` is the start of the body. `progress` is none once that's known to be damaged.
pub type Unpacking {
  pub readonly early: List<u8> = [],
  done: Size = 0,
  progress: Progress? = Progress {},
}
  claim @done <= @early.size and @done % stage_size == 0
  claim identical(@progress, after_stages(@early[..@done]))

pub fn Unpacking.new() -> Unpacking {
  claim result.early.is_empty()

  Unpacking {}
}

pub fn Unpacking.add(edit self, more: [u8]) { @early.extend(more) }

// Goes through as many stages as the early bytes hold.
pub fn Unpacking.read_early(edit self) {
  @progress = catch_up(@progress.take(), @done, @early)
  @done = @early.size - @early.size % stage_size
}

// Returns none if the body is damaged, or doesn't start with the early bytes. No room is made for
// more faces than the limit.
pub fn Unpacking.finish(
  take self,
  body: [u8],
  version: Version,
  limit: Size = mesh.max_faces,
) -> Unpacked? fails TooLarge {
  claim if succeeds {
    result == if body.starts_with(@early) { outcome(body, version) } else { none }
  }

  claim never panics
  claim if succeeds and result is some(unpacked) { unpacked.is_valid() }
  claim if fails { limit < mesh.max_faces and exceeds(body, limit) }

  if not body.starts_with(@early) { return none }
  is_limited = limit < mesh.max_faces
  if is_limited and stores_more_than(limit, body) { fail TooLarge {} }
  stored = try last_stage(try catch_up(take @progress, @done, body), body)
  if is_limited and copies_more_than(limit, stored, body) { fail TooLarge {} }
  with_copies(stored, body, version)
}

// These two leave any damage to be found by the stage that reads it.
fn stores_more_than(limit: Size, body: [u8]) -> Bool {
  (read_count(body).0 > limit) catch Damaged(_) { false }
}

fn copies_more_than(limit: Size, stored: Stored, body: [u8]) -> Bool {
  repeats.exceed(
    Decoder.resume(body, stored.end),
    stored.model.faces.size,
    limit,
  ) catch Damaged(_) {
    false
  }
}

fn catch_up(take from: Progress?, done: Size, known: [u8]) -> Progress? {
  proved require done <= known.size and done % stage_size == 0
  proved require identical(from, after_stages(known[..done]))
  claim identical(result, after_stages(known[..known.size - known.size % stage_size]))

  var progress = from, end = done
  while end + stage_size <= known.size {
    invariant end % stage_size == 0 and identical(progress, after_stages(known[..end]))

    end += stage_size
    progress = if take progress is some(sound) { next_stage(sound, known[..end]) } else { none }
  }

  progress
}

type Progress { begun: Begun? = none }

fn Progress.is_within(self, size: Size) -> Bool {
  @begun is not some(begun) or begun.bookmark.at <= size
}

type Begun { stored: differences.Reader, bookmark: Bookmark }

fn Begun.new(known: [u8]) -> Begun fails Damaged {
  (stored_count, bookmark) = read_count(known)
  Begun { stored: differences.Reader.new(stored_count, known.size), bookmark }
}

// Returns how many faces are stored, and where they start.
fn read_count(known: [u8]) -> (Size, Bookmark) fails Damaged {
  var decoder = Decoder.new(known), count_code = NumberCode.new()
  stored_count = count_code.read(edit decoder)
  if stored_count > mesh.max_faces { fail Damaged {} }
  (stored_count, decoder.bookmark())
}

// Reads as many of the stored faces as the known bytes are sure to hold.
fn next_stage(take progress: Progress, known: [u8]) -> Progress? {
  require progress.is_within(known.size)
  claim never panics
  claim if result is some(next) { next.is_within(known.size) }

  if known.size < first_stage_end { return progress }
  {
    var begun = (take progress.begun) else Begun.new(known)
    var decoder = Decoder.resume(known, begun.bookmark)
    begun.stored.read(edit decoder, margin: differences.longest_step)
    begun.bookmark = decoder.bookmark()
    Progress { begun }
  } catch Damaged(_) {
    none
  }
}

type Stored { model: Mesh, end: Bookmark }
  claim @model.is_valid_with_few_points() and @model.faces.size <= mesh.max_faces

fn last_stage(take progress: Progress, body: [u8]) -> Stored? {
  require progress.is_within(body.size)
  claim never panics
  claim if result is some(stored) { stored.end.at <= body.size }

  {
    var begun = (take progress.begun) else Begun.new(body)
    var decoder = Decoder.resume(body, begun.bookmark)
    begun.stored.read(edit decoder)
    Stored { model: (take begun.stored).finish(), end: decoder.bookmark() }
  } catch Damaged(_) {
    none
  }
}

fn with_copies(take stored: Stored, body: [u8], version: Version) -> Unpacked? {
  require stored.end.at <= body.size
  claim never panics
  claim if result is some(unpacked) { unpacked.is_valid() }

  var decoder = Decoder.resume(body, stored.end)
  stored_count = stored.model.faces.size
  listed = repeats.read(edit decoder, stored_count) catch Damaged(_) { return none }
  face_count = stored_count + expansion.added_faces(listed)
  tagged = match version {
    :untagged => Tagging.untagged(face_count)
    :tagged => tagging.read(edit decoder, face_count) catch Damaged(_) { return none }
  }

  is_padded = body.size == archive.least_body_size(face_count)
  if not decoder.is_at_end(allow_zeros: is_padded) { return none }
  model = expansion.expand(take stored.model, listed) catch Damaged(_) { return none }
  Unpacked { model, stored_count, repeats: listed, tagging: tagged }
}
