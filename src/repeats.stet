// Patches and their copies, as the packed file records them.
//
// Faces are numbered in the order that unpacking makes them: first the stored ones, and then each
// repeat's copies. A patch can have any faces that were made before its repeat, even ones that are
// copies themselves, so a mirrored half can be full of repeated facets.
import ./codes { NumberCode, VectorCode }
import ./geometry { Placement, Symmetry, Vector, max_coordinate, minus }
import ./mesh
import ./range_coder { Chance, Damaged, Decoder, Encoder }

// The faces from `start` up to, but not including, `end`.
pub data Run { start: Size, end: Size } where start < end

pub data Repeat {
  patch: List<Run>,  // In rising order, with a gap after each run.
  copies: List<Placement>,
}

pub fn Repeat.patch_size(self) -> Int { size_of(@patch) }

pub fn size_of(patch: [Run]) -> Int {
  claim result == faces_in(patch)

  var size = 0
  for i, run in patch {
    invariant size == faces_in(patch[..i])

    prove faces_in(patch[..i + 1]) <= faces_in(patch)
    size += run.end - run.start
  }

  size
}

// How many faces there are once these repeats have been made.
pub spec fn faces_after(repeats: [Repeat], stored_count: Int) -> Int {
  stored_count + repeats.sum(repeat => faces_in(repeat.patch) * repeat.copies.size)
}

pub spec fn faces_in(patch: [Run]) -> Int { patch.sum(run => run.end - run.start) }

// The patch has at least one face, and only some of this many.
pub spec fn is_patch_of(patch: [Run], face_count: Int) -> Bool {
  1 <= faces_in(patch) <= face_count and (every run in patch { run.end <= face_count })
}

// Each patch has only faces that come before it, and the total is within the limit.
pub spec fn can_be_made(repeats: [Repeat], stored_count: Int) -> Bool {
  faces_after(repeats, stored_count) <= mesh.max_faces
    and (every i in 0..repeats.size {
      is_patch_of(repeats[i].patch, faces_after(repeats[..i], stored_count))
    })
}

const symmetry_bits = 6

// What the writer and the reader have both learned so far. Copies often come in rows, so each
// offset is coded as a step from the one before, and a step that's the same again takes one bit.
type Codes {
  repeat_counts: NumberCode = NumberCode.new(),
  run_counts: NumberCode = NumberCode.new(),
  first_starts: NumberCode = NumberCode.new(),
  gaps: NumberCode = NumberCode.new(),
  lengths: NumberCode = NumberCode.new(),
  copy_counts: NumberCode = NumberCode.new(),
  is_new_symmetry: Chance = Chance.new(),
  symmetries: [Chance; 1 << symmetry_bits] = [Chance.new(); 1 << symmetry_bits],
  is_inside_out: Chance = Chance.new(),
  is_new_step: Chance = Chance.new(),
  steps: VectorCode = VectorCode.new(),
  last: Placement = Placement { symmetry: geometry.unturned, offset: [0, 0, 0] },
  last_step: Vector = [0, 0, 0],
}
  claim geometry.is_within(@last_step, 4 * max_coordinate)

// Every repeat needs a face and a copy. Counts that can't be 0 are written less one.
pub fn write(edit encoder: Encoder, repeats: [Repeat]) {
  var known = Codes {}
  known.repeat_counts.put(edit encoder, repeats.size)
  for repeat in repeats {
    known.put_patch(edit encoder, repeat.patch)
    known.copy_counts.put(edit encoder, repeat.copies.size - 1)
    for placement in repeat.copies { known.put_placement(edit encoder, placement) }
  }
}

pub fn read(edit decoder: Decoder, stored_count: Size) -> List<Repeat> fails Damaged {
  require stored_count <= mesh.max_faces
  claim never panics
  claim if succeeds { can_be_made(result, stored_count) }

  var known = Codes {}, repeats = List<Repeat>(), face_count = stored_count
  for _ in 0..known.repeat_counts.read(edit decoder) {
    invariant face_count == faces_after(repeats, stored_count)
      and can_be_made(repeats, stored_count)
    invariant repeats.size <= face_count

    (patch, copy_count) = known.read_head(edit decoder, face_count)
    var repeat = Repeat { patch, copies: [] }
    for _ in 0..copy_count { repeat.copies.push(known.read_placement(edit decoder)) }
    face_count += repeat.patch_size() * copy_count
    repeats.push(repeat)
  }

  repeats
}

// Whether the repeats ask for a model of more faces than the limit. It keeps none of them, since a
// byte can list thousands of copies.
pub fn exceed(from: Decoder, stored_count: Size, limit: Size) -> Bool fails Damaged {
  require stored_count <= mesh.max_faces
  claim never panics

  var decoder = copy from, known = Codes {}, face_count = stored_count
  for _ in 0..known.repeat_counts.read(edit decoder) {
    (patch, copy_count) = known.read_head(edit decoder, face_count)
    face_count += size_of(patch) * copy_count
    if face_count > limit { return true }
    for _ in 0..copy_count { _ = known.read_placement(edit decoder) }
  }

  false
}

// Returns a repeat's patch, and how many copies it has.
fn Codes.read_head(edit self, edit decoder: Decoder, face_count: Size) -> (List<Run>, Size)
    fails Damaged {
  require face_count <= mesh.max_faces
  claim never panics
  claim if succeeds {
    is_patch_of(result.0, face_count)
      and result.1 >= 1
      and face_count + faces_in(result.0) * result.1 <= mesh.max_faces
  }

  patch = @read_patch(edit decoder, face_count)
  more_copies = @copy_counts.read(edit decoder)
  if more_copies >= (mesh.max_faces - face_count) / size_of(patch) { fail Damaged {} }
  (patch, more_copies + 1)
}

fn Codes.put_patch(edit self, edit encoder: Encoder, runs: [Run]) {
  @run_counts.put(edit encoder, runs.size - 1)
  for i, run in runs {
    if i == 0 {
      @first_starts.put(edit encoder, run.start)
    } else {
      @gaps.put(edit encoder, run.start - runs[i - 1].end - 1)
    }

    @lengths.put(edit encoder, run.end - run.start - 1)
  }
}

fn Codes.read_patch(edit self, edit decoder: Decoder, face_count: Size) -> List<Run> fails Damaged {
  require face_count <= mesh.max_faces
  claim never panics
  claim if succeeds { is_patch_of(result, face_count) }

  var runs = List<Run>(), earliest = 0
  for i in 0..=@run_counts.read(edit decoder) {
    invariant if i > 0 { is_patch_of(runs, earliest - 1) } else { runs.is_empty() }
    invariant runs.size <= earliest <= face_count + 1

    gap = if i == 0 { @first_starts.read(edit decoder) } else { @gaps.read(edit decoder) }
    if gap >= face_count - earliest { fail Damaged {} }
    start = earliest + gap
    more_faces = @lengths.read(edit decoder)
    if more_faces >= face_count - start { fail Damaged {} }
    end = start + more_faces + 1
    runs.push(Run { start, end })
    earliest = end + 1
  }

  runs
}

fn Codes.put_placement(edit self, edit encoder: Encoder, placement: Placement) {
  is_new_symmetry =
    placement.symmetry != @last.symmetry or placement.is_inside_out != @last.is_inside_out
  encoder.put_bit(edit @is_new_symmetry, is_new_symmetry)
  if is_new_symmetry {
    codes.put_symbol(edit encoder, edit @symmetries, symmetry_bits, placement.symmetry)
    encoder.put_bit(edit @is_inside_out, placement.is_inside_out)
  }

  step = minus(placement.offset, @last.offset)
  encoder.put_bit(edit @is_new_step, step != @last_step)
  if step != @last_step { @steps.put(edit encoder, step) }
  @last = placement
  @last_step = step
}

fn Codes.read_placement(edit self, edit decoder: Decoder) -> Placement fails Damaged {
  claim never panics

  var placement = @last
  if decoder.bit(edit @is_new_symmetry) {
    symbol = codes.read_symbol(edit decoder, edit @symmetries, symmetry_bits)
    placement.symmetry = Symmetry.of(symbol) else fail Damaged {}
    placement.is_inside_out = decoder.bit(edit @is_inside_out)
  }

  placement.offset = if decoder.bit(edit @is_new_step) {
    @steps.read_onto(edit decoder, @last.offset, 2 * max_coordinate)
  } else {
    geometry.Offset.of(geometry.plus(@last.offset, @last_step)) else fail Damaged {}
  }

  @last_step = minus(placement.offset, @last.offset)
  @last = placement
  placement
}
