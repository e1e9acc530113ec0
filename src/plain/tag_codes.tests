// A model's tags, as the packed file records them.
import ./codes { NumberCode }
import ./range_coder { Chance, Damaged, Decoder, Encoder }
import ./tags { Tagging, Tags }

type Codes {
  counts: NumberCode = NumberCode.new(),
  shared_sizes: NumberCode = NumberCode.new(),
  added_sizes: NumberCode = NumberCode.new(),
  letters: [Chance; 256] = [Chance.new(); 256],
  name_ids: [IndexCode; 3] = [IndexCode {}; 3],
  combinations: IndexCode = IndexCode {},
  span_sizes: NumberCode = NumberCode.new(),
}

fn names_in(own: Tags) -> List<List<u8>> { [own.part, own.group, own.material] }

pub fn write(edit encoder: Encoder, tagging: Tagging) {
  var known = Codes {}
  combinations = Set.of(tagging.of_faces).keys().sorted()
  names = Set.of((combinations + [Tags {}]).flat_map(own => names_in(own))).keys().sorted()
  known.put_names(edit encoder, tagging.libraries)
  known.put_names(edit encoder, names[1..])
  known.counts.put(edit encoder, combinations.size)
  for own in combinations {
    for k, name in names_in(own) {
      known.name_ids[k].put(edit encoder, names.count(other => other < name))
    }
  }

  for span in tagging.of_faces.chunks_by(own => copy own) {
    known.combinations.put(edit encoder, combinations.count(other => other < span[0]))
    known.span_sizes.put(edit encoder, span.size - 1)
  }
}

pub fn read(edit decoder: Decoder, face_count: Size) -> Tagging fails Damaged {
  var known = Codes {}, combinations = List<Tags>(), of_faces = List<Tags>()
  libraries = known.read_names(edit decoder)
  var names = known.read_names(edit decoder)
  if names.size > 3 * face_count or not names.is_sorted() { fail Damaged {} }
  names.insert(0, [])
  for _ in 0..known.counts.read(edit decoder) {
    part = names[known.name_ids[0].read(edit decoder, names.size)]
    group = names[known.name_ids[1].read(edit decoder, names.size)]
    material = names[known.name_ids[2].read(edit decoder, names.size)]
    combinations.push(Tags { part, group, material })
    if combinations.size > face_count { fail Damaged {} }
  }

  while of_faces.size < face_count {
    own = combinations[known.combinations.read(edit decoder, combinations.size)]
    for _ in 0..=known.span_sizes.read(edit decoder) {
      of_faces.push(own)
      if of_faces.size > face_count { fail Damaged {} }
    }
  }

  Tagging { of_faces, libraries }
}

fn Codes.put_names(edit self, edit encoder: Encoder, names: [List<u8>]) {
  @counts.put(edit encoder, names.size)
  for i, name in names {
    var shared = if i == 0 { 0 } else { name.size }
    while shared > 0 and not names[i - 1].starts_with(name[..shared]) { shared -= 1 }
    @shared_sizes.put(edit encoder, shared)
    @added_sizes.put(edit encoder, name.size - shared)
    for byte in name[shared..] { codes.put_symbol(edit encoder, edit @letters, 8, byte) }
  }
}

fn Codes.read_names(edit self, edit decoder: Decoder) -> List<List<u8>> fails Damaged {
  var names = List<List<u8>>(), name = List<u8>()
  for _ in 0..@counts.read(edit decoder) {
    shared = @shared_sizes.read(edit decoder)
    if shared > name.size { fail Damaged {} }
    name.truncate(shared)
    for _ in 0..@added_sizes.read(edit decoder) {
      byte = u8(codes.read_symbol(edit decoder, edit @letters, 8))
      name.push(byte)
      if name.size > 1024 or "\u{0}\r\n".bytes.has(byte) { fail Damaged {} }
    }

    if name.is_empty() or name != name.trim() or names.has(name) { fail Damaged {} }
    names.push(name)
  }

  names
}

type IndexCode {
  is_return: Chance = Chance.new(),
  is_downward: Chance = Chance.new(),
  steps: NumberCode = NumberCode.new(),
  latest: [Int; 2] = [0, 0],
}

fn IndexCode.put(edit self, edit encoder: Encoder, index: Int) {
  encoder.put_bit(edit @is_return, index == @latest[0])
  if index != @latest[0] {
    encoder.put_bit(edit @is_downward, index < @latest[1])
    @steps.put(edit encoder, (index - @latest[1]).abs())
  }

  @latest = [@latest[1], index]
}

fn IndexCode.read(edit self, edit decoder: Decoder, count: Size) -> Int fails Damaged {
  var index = i128(@latest[0])
  if not decoder.bit(edit @is_return) {
    sign: i128 = if decoder.bit(edit @is_downward) { -1 } else { 1 }
    index = i128(@latest[1]) + sign * i128(@steps.read(edit decoder))
  }

  if index < 0 or index >= count { fail Damaged {} }
  @latest = [@latest[1], Int(index)]
  Int(index)
}
