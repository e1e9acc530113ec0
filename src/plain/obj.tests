// Reads and writes the triangles of a Wavefront OBJ file.
import ./mesh { Mesh, PointId }
import ./model_file { Contents, Malformed, refuse }
import ./tags { Tagging, Tags }

// These statements only decorate the triangles, and are dropped. No other is, since skipping a line
// or a curve would lose part of the model.
const extras: List<Text> = ["vn", "vt", "vp", "s", "mg", "usemap", "maplib"]

pub fn read(file: [u8]) -> Contents fails Malformed {
  var contents = Contents {}, tagging = Tagging {}, latest = Tags {}, needs_ending = false
  model_file.for_each_line(file, line => {
    needs_ending = line.words().first() is some(word) and not word.starts_with("#")
    if name_after("o", line) is some(name) {
      latest.part = name
    } else if name_after("g", line) is some(name) {
      latest.group = name
    } else if name_after("usemtl", line) is some(name) {
      latest.material = name
    } else if name_after("mtllib", line) is some(name) {
      if not name.is_empty() { tagging.libraries.push_unique(name) }
    } else {
      add_statement(edit contents, line.cut('#').0)
      tagging.of_faces.grow_to(contents.model.faces.size, latest)
    }
  })

  if needs_ending and not file.ends_with("\n") and not file.ends_with("\r") {
    refuse("it may be cut short")
  }

  Contents { ..contents, tagging }
}

// Returns none unless the line begins with this keyword.
fn name_after(keyword: Str, line: [u8]) -> List<u8>? fails Malformed {
  rest = try line.trim().strip_prefix(keyword)
  if rest.first() is some(next) and not next.is_space() and next != '#' { return none }
  model_file.refuse_run_on(line, ["v", "f"])
  if rest.trim().size > 1024 { refuse("a name has more than 1,024 bytes") }
  rest.trim()
}

fn add_statement(edit contents: Contents, statement: [u8]) fails Malformed {
  var words = statement.words()
  keyword = words.next() else return
  model_file.refuse_run_on(statement, ["v", "f"])
  if keyword == "v" {
    if contents.model.points.size == mesh.max_points { refuse("the model has too many vertices") }
    contents.model.points.push(model_file.read_point(edit words))
    if words.next() is not none { contents.has_extras = true }  // A weight or a color.
  } else if keyword == "f" {
    if contents.model.faces.size == mesh.max_faces { refuse("the model has too many triangles") }
    face = read_face(edit words, contents.model.points.size)
    contents.model.faces.push(face)
  } else if extras.any(extra => extra.bytes == keyword) {
    spelled = statement.words().list().join(" ")
    if spelled != "s off" and spelled != "s 0" { contents.has_extras = true }
  } else {
    refuse("expected a vertex or a triangle of an OBJ file")
  }
}

fn read_face(edit words: ByteWordParts, vertex_count: Size) -> mesh.Face fails Malformed {
  var face = [PointId(0); 3]
  for corner in 0..3 {
    reference = words.next() else refuse("a face isn't a triangle")
    face[corner] = vertex_id(reference, vertex_count)
      else refuse("a face refers to a vertex that isn't defined above it")
  }

  if words.next() is not none { refuse("a face isn't a triangle") }
  face
}

// A reference counts from 1, or back from the latest vertex if it's negative. The numbers of a
// texture coordinate and a normal may follow it, after slashes.
fn vertex_id(reference: [u8], vertex_count: Size) -> PointId? {
  number = try reference.cut('/').0.to_int()
  id = if number < 0 { vertex_count + number } else { number - 1 }
  if 0 <= id < vertex_count { PointId(id) } else { none }
}

// Passes the file to `add` a line at a time.
pub fn write<E>(model: Mesh, tagging: Tagging, add: fn([u8]) fails E) {
  for name in tagging.libraries { add(name_line("mtllib", name)) }
  var line = List<u8>()
  for point in model.points {
    set_line(edit line, 'v', point)
    add(line)
  }

  var above = Tags {}
  for (own, id) in List.filled_by(model.faces.size, n => (copy tagging.of_faces[n], n)).sorted() {
    is_new_part = own.part != above.part
    if is_new_part { add(name_line("o", own.part)) }
    if own.group != above.group or (is_new_part and own.group != "") {
      add(name_line("g", own.group))
    }

    if own.material != above.material or (is_new_part and own.material != "") {
      add(name_line("usemtl", own.material))
    }

    above = own
    face = model.faces[id]
    set_line(edit line, 'f', [Int(face[0]) + 1, Int(face[1]) + 1, Int(face[2]) + 1])
    add(line)
  }
}

fn name_line(keyword: Str, name: [u8]) -> List<u8> {
  concat([concat([keyword, " ", name]).trim(), "\n"])
}

fn set_line(edit line: List<u8>, keyword: u8, numbers: [Int; 3]) {
  line.clear()
  line.push(keyword)
  for number in numbers {
    line.push(' ')
    line.extend_number(number, 10)
  }

  line.push('\n')
}
