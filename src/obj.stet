// Reads the triangles of a Wavefront OBJ file, and their tags.
part obj_pieces

import ./labels { Change, Kind, Name }
import ./mesh { Mesh, PointId }
import ./model_file { Contents, Lines, Malformed, NeedsWholeFile, refuse }
import ./numerals { each_zero }

// These statements only decorate the triangles, and are dropped. No other is, since skipping a line
// or a curve would lose part of the model.
const extras: List<Text> = ["vn", "vt", "vp", "s", "mg", "usemap", "maplib"]

// The words of a line, up to any comment.
spec fn words_of(line: [u8]) -> List<List<u8>> {
  line[..line.find_where(byte => byte == '#') else line.size].word_list()
}

spec fn is_a(keyword: [u8], words: [List<u8>]) -> Bool { words.size > 0 and words[0] == keyword }

spec fn count_of(keyword: [u8], lines: [List<u8>]) -> Int {
  lines.count(line => is_a(keyword, words_of(line)))
}

// The words are the model's next point or its next face, or else they have neither.
spec fn is_read(words: [List<u8>], model: Mesh, points_above: Int, faces_above: Int) -> Bool {
  if is_a("v", words) {
    0 <= points_above < model.points.count()
      and model_file.spells_point(words[1..], model.points.at(points_above))
      and not model_file.has_statement(words[4..], :obj)
  } else if is_a("f", words) {
    0 <= faces_above < model.faces.size
      and spells_face(words[1..], model.faces[faces_above], points_above)
  } else {
    not model_file.has_statement(words, :obj)
  }
}

spec fn spells_face(words: [List<u8>], face: mesh.Face, points_above: Int) -> Bool {
  words.size == 3 and (every k in 0..3 { refers_to(words[k], face[k], points_above) })
}

spec fn refers_to(word: [u8], id: Int, points_above: Int) -> Bool {
  number = parsed_int(word[..word.find_where(byte => byte == '/') else word.size])
  id < points_above and (number == id + 1 or number == id - points_above)
}

spec fn kind_of(line: [u8]) -> Kind? {
  words = words_of(line)
  if is_a("o", words) {
    :part
  } else if is_a("g", words) {
    :group
  } else if is_a("usemtl", words) {
    :material
  } else {
    none
  }
}

spec fn changes_in(lines: [List<u8>]) -> Int { lines.count(line => kind_of(line) is not none) }

// If the line sets a tag, it's the next change, which has the rest of the line as its name.
spec fn is_noted(line: [u8], changes: [Change], changes_above: Int, faces_above: Int) -> Bool {
  kind = kind_of(line) else return true
  change = changes.get(changes_above) else return false
  text = line.trim_start()
  change.kind == kind
    and change.faces_above == faces_above
    and kind.keyword.size <= text.size
    and change.name == text[kind.keyword.size..].trim()
}

// The contents have just the file's vertices, faces and changes of tag, in their order.
pub fn read(file: [u8]) -> Contents fails Malformed {
  spec all = model_file.lines_in(model_file.without_byte_order_mark(file))
  claim if succeeds { result.model.is_valid_within_limits() }
  claim if succeeds {
    result.model.points.count() == count_of("v", all)
      and result.model.faces.size == count_of("f", all)
  }

  claim if succeeds {
    every i, line in all {
      is_read(words_of(line), result.model, count_of("v", all[..i]), count_of("f", all[..i]))
    }
  }

  claim if succeeds { result.labels.changes.size == changes_in(all) }
  claim if succeeds {
    every i, line in all {
      is_noted(line, result.labels.changes, changes_in(all[..i]), count_of("f", all[..i]))
    }
  }

  var contents = Contents {}, lines = Lines.of(file)
  while lines.next() is some(line) {
    invariant contents.model.points.count() == count_of("v", lines.all[..lines.count])
    invariant contents.model.faces.size == count_of("f", lines.all[..lines.count])
    invariant every i in 0..lines.count {
      is_read(
        words_of(lines.all[i]),
        contents.model,
        count_of("v", lines.all[..i]),
        count_of("f", lines.all[..i]),
      )
    }

    invariant contents.labels.changes.size == changes_in(lines.all[..lines.count])
    invariant every i in 0..lines.count {
      is_noted(
        lines.all[i],
        contents.labels.changes,
        changes_in(lines.all[..i]),
        count_of("f", lines.all[..i]),
      )
    }

    add_line(edit contents, line) catch e { lines.refuse(e) }
  }

  if may_be_cut_short(model_file.without_byte_order_mark(file)) {
    refuse(
      "its last line has no line ending, so it may be cut short. If it's whole, add a line ending"
    )
  }

  contents
}

// What's left of a number or a name can look whole, so only a blank or a comment may be unfinished.
fn may_be_cut_short(text: [u8]) -> Bool {
  start = if text.find_last_where(byte => model_file.line_ends.has(byte)) is some(end) {
    end + 1
  } else {
    0
  }

  not text[start..].cut('#').0.trim().is_empty()
}

fn add_line(edit contents: Contents, line: [u8]) fails Malformed {
  spec was = (old contents).model
  spec all = words_of(line)
  claim if succeeds {
    is_read(all, contents.model, was.points.count(), was.faces.size)
  }

  claim if succeeds {
    contents.model.points.count() == was.points.count() + Int(is_a("v", all))
      and contents.model.faces.size == was.faces.size + Int(is_a("f", all))
  }

  claim contents.model.points.starts_with(was.points)
    and was.faces.is_prefix_of(contents.model.faces)
  claim if (old contents).model.is_valid_within_limits() { contents.model.is_valid_within_limits() }
  claim every limit: Size {
    if contents.model.points.count() <= limit
        and mesh.uses_only((old contents).model.faces, limit) {
      mesh.uses_only(contents.model.faces, limit)
    }
  }

  spec noted = (old contents).labels.changes
  claim noted.is_prefix_of(contents.labels.changes)
  claim if succeeds {
    contents.labels.changes.size == noted.size + Int(kind_of(line) is not none)
      and is_noted(line, contents.labels.changes, noted.size, was.faces.size)
  }

  statement = line.cut('#').0
  prove statement.word_list() == all
  var words = statement.words()
  keyword = words.next() else return
  if keyword == "v" {
    if contents.model.points.count() == mesh.max_points {
      refuse("the model has too many vertices")
    }

    contents.model.points.push(model_file.read_point(edit words))
    model_file.refuse_run_on(words, :obj)
    contents.has_extras = contents.has_extras or words.next() is not none  // A weight or a color.
  } else if keyword == "f" {
    if contents.model.faces.size == mesh.max_faces { refuse("the model has too many triangles") }
    face = read_face(edit words, contents.model.points.count())
    contents.model.faces.push(face)
  } else if extras.any(extra => extra.bytes == keyword) {
    model_file.refuse_run_on(words, :obj)
    if not turns_smoothing_off(keyword, words) { contents.has_extras = true }
  } else if kind_set_by(keyword) is some(kind) {
    name = read_name(line, keyword, words)
    contents.labels.changes.push(Change { kind, name, faces_above: contents.model.faces.size })
  } else if keyword == labels.library_keyword {
    name = read_name(line, keyword, words)
    if not name.is_empty() { contents.labels.libraries.push(name) }
  } else {
    refuse("expected a vertex or a triangle of an OBJ file")
  }
}

// Dropping such a line loses nothing, since a file with no `s` lines has no smoothing.
fn turns_smoothing_off(keyword: [u8], words: ByteWordParts) -> Bool {
  var rest = copy words
  keyword == "s"
    and rest.next() is some(group)
    and (group == "off" or group == "0")
    and rest.next() is none
}

fn kind_set_by(keyword: [u8]) -> Kind? {
  Kind.all.first_where(kind => kind.keyword.bytes == keyword)
}

// `words` are those between the keyword and any `#`. The name goes on past that, and so does the
// search for a vertex or a face that's been run onto it.
fn read_name(line: [u8], keyword: [u8], words: ByteWordParts) -> Name fails Malformed {
  name = line.trim_start()[keyword.size..].trim()
  model_file.refuse_run_on(words, :obj)
  if name.has('#') { model_file.refuse_run_on(name.words(), :obj) }
  if name.size > labels.max_name_size {
    refuse("a name has more than {labels.max_name_size.with_commas()} bytes")
  }

  name
}

fn read_face(edit words: ByteWordParts, vertex_count: Size) -> mesh.Face fails Malformed {
  claim if succeeds { spells_face((old words).remaining(), result, vertex_count) }

  a = read_corner(edit words, vertex_count)
  b = read_corner(edit words, vertex_count)
  c = read_corner(edit words, vertex_count)
  if words.next() is not none { refuse("a face isn't a triangle") }
  [a, b, c]
}

fn read_corner(edit words: ByteWordParts, vertex_count: Size) -> PointId fails Malformed {
  spec before = (old words).remaining()
  claim if succeeds {
    before.size > 0
      and refers_to(before[0], result, vertex_count)
      and words.remaining() == before[1..]
  }

  reference = words.next() else refuse("a face isn't a triangle")
  vertex_id(reference, vertex_count)
    else refuse("a face refers to a vertex that isn't defined above it")
}

// A reference counts from 1, or back from the latest vertex if it's negative. The numbers of a
// texture coordinate and a normal may follow it, after slashes.
fn vertex_id(reference: [u8], vertex_count: Size) -> PointId? {
  number = try reference.cut('/').0.to_int()
  id = if number < 0 { vertex_count + number } else { number - 1 }
  if 0 <= id < vertex_count { PointId(id) } else { none }
}
