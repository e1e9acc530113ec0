// A model's tags, as the packed file records them.
//
// First come the libraries, then the names but for the empty one, and then each combination of tags
// that's in use, in order. Each of those lists begins with its size. Then each span has its
// combination's number and its size, until every face has one.
part of tagging

// What the writer and the reader have both learned so far.
type Codes {
  counts: NumberCode = NumberCode.new(),
  shared_sizes: NumberCode = NumberCode.new(),
  added_sizes: NumberCode = NumberCode.new(),
  letters: [Chance; 256] = [Chance.new(); 256],
  name_ids: [IndexCode; 3] = [IndexCode {}; 3],
  combinations: IndexCode = IndexCode {},
  span_sizes: NumberCode = NumberCode.new(),
}

pub fn Tagging.write(self, edit encoder: Encoder) {
  var known = Codes {}, numbers = Map.of(@spans, span => (span.tags, 0))
  known.put_names(edit encoder, @libraries)
  known.put_names(edit encoder, @names[1..])
  known.counts.put(edit encoder, numbers.size)
  for number, tags in numbers.keys().sorted_by(each => sort_key(each)) {
    numbers[tags] = number
    for k, id in tags { known.name_ids[k].put(edit encoder, id) }
  }

  for span in @spans {
    known.combinations.put(edit encoder, numbers[span.tags])
    known.span_sizes.put(edit encoder, span.size() - 1)
  }
}

pub fn read(edit decoder: Decoder, face_count: Size) -> Tagging fails Damaged {
  require face_count <= mesh.max_faces
  claim never panics
  claim if succeeds { result.face_count() == face_count }

  var known = Codes {}
  libraries = known.read_libraries(edit decoder)
  names = known.read_names(edit decoder, face_count)
  combinations = known.read_combinations(edit decoder, face_count, names.size)
  var made = Tagging { libraries, names }
  while made.face_count() < face_count {
    tags = combinations[known.combinations.read(edit decoder, combinations.size)]
    more_faces = known.span_sizes.read(edit decoder)
    if more_faces >= face_count - made.face_count() { fail Damaged {} }
    made.extend_to(made.face_count() + more_faces + 1, tags)
  }

  made
}

// Names such as "bead 10" and "bead 11" begin alike, so each has only what the one before lacks.
fn Codes.put_names(edit self, edit encoder: Encoder, names: [Name]) {
  @counts.put(edit encoder, names.size)
  var previous: [u8] = []
  for name in names {
    var shared = 0
    while shared < name.size and previous.get(shared) == name[shared] { shared += 1 }
    @shared_sizes.put(edit encoder, shared)
    @added_sizes.put(edit encoder, name.size - shared)
    for byte in name[shared..] { codes.put_symbol(edit encoder, edit @letters, 8, byte) }
    previous = name
  }
}

fn Codes.read_libraries(edit self, edit decoder: Decoder) -> List<Name> fails Damaged {
  var libraries = Set<Name>(), name: Name = []
  for _ in 0..@read_count(edit decoder, Size.max_items()) {
    name = @read_name(edit decoder, name)
    if not libraries.add(name) { fail Damaged {} }
  }

  libraries.keys()
}

fn Codes.read_names(edit self, edit decoder: Decoder, face_count: Size) -> List<Name>
    fails Damaged {
  var names: List<Name> = [[]]
  for i in 0..@read_count(edit decoder, 3 * face_count) {
    name = @read_name(edit decoder, names[i])
    if name <= names[i] { fail Damaged {} }
    names.push(name)
  }

  names
}

// A name with a line ending in it could add faces to an OBJ file.
fn Codes.read_name(edit self, edit decoder: Decoder, previous: [u8]) -> Name fails Damaged {
  shared = @shared_sizes.read(edit decoder)
  added = @added_sizes.read(edit decoder)
  if shared > previous.size or added > labels.max_name_size - shared { fail Damaged {} }
  var name = copy previous[..shared]
  for _ in 0..added {
    name.push(u8(codes.read_symbol(edit decoder, edit @letters, 8)))
  }

  if name.is_empty() or name.trim() != name or name.any(byte => byte is 0 | '\r' | '\n') {
    fail Damaged {}
  }

  name
}

fn Codes.read_combinations(
  edit self,
  edit decoder: Decoder,
  face_count: Size,
  name_count: Size,
) -> List<Tags> fails Damaged {
  var combinations = List<Tags>()
  for _ in 0..@read_count(edit decoder, face_count) {
    part = NameId(@name_ids[0].read(edit decoder, name_count))
    group = NameId(@name_ids[1].read(edit decoder, name_count))
    material = NameId(@name_ids[2].read(edit decoder, name_count))
    combinations.push([part, group, material])
  }

  combinations
}

fn Codes.read_count(edit self, edit decoder: Decoder, most: Int) -> Int fails Damaged {
  count = @counts.read(edit decoder)
  if count > most { fail Damaged {} }
  count
}

// A code for places in a list, each as a step from the last. Where two parts meet, the faces go
// back and forth between them, so a return to the place before the last takes one bit.
type IndexCode {
  is_return: Chance = Chance.new(),
  is_downward: Chance = Chance.new(),
  steps: NumberCode = NumberCode.new(),
  last: Size = 0,
  before_last: Size = 0,
}

fn IndexCode.put(edit self, edit encoder: Encoder, index: Size) {
  encoder.put_bit(edit @is_return, index == @before_last)
  if index != @before_last {
    encoder.put_bit(edit @is_downward, index < @last)
    @steps.put(edit encoder, (index - @last).abs())
  }

  (@before_last, @last) = (@last, index)
}

fn IndexCode.read(edit self, edit decoder: Decoder, count: Size) -> Size fails Damaged {
  var index: Int = @before_last
  if not decoder.bit(edit @is_return) {
    is_downward = decoder.bit(edit @is_downward)
    step = @steps.read(edit decoder)
    index = @last.checked_add(if is_downward { -step } else { step }) else fail Damaged {}
  }

  if not 0 <= index < count { fail Damaged {} }
  (@before_last, @last) = (@last, index)
  index
}
