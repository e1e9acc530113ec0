// Reads and writes the triangles of a Wavefront OBJ file.
import ./mesh { Mesh, PointId }
import ./numerals { BadCoordinate }

pub data Contents {
  model: Mesh = Mesh {},
  has_extras: Bool = false,  // The file also has things that aren't kept, such as materials.
}

pub data Malformed { line: Int, message: Text }

Malformed is Shown {
  fn text(self) -> Text { "line {@line}: {@message}" }
}

table Problem    | message: Str {
  short_vertex   | "a vertex needs three coordinates"
  not_triangle   | "a face isn't a triangle"
  unknown_vertex | "a face refers to a vertex that isn't defined above it"
  unsupported    | "expected a vertex or a triangle of an OBJ file"
  too_large      | "the model has too many vertices or triangles"
}

// These statements only name or decorate the triangles. Any other is refused, since skipping a
// line or a curve would lose part of the model.
const extras: List<Text> = [
  "vn", "vt", "vp", "o", "g", "s", "mg", "usemtl", "mtllib", "usemap", "maplib",
]

const line_ends = ascii_set("\r\n")
const byte_order_mark: [u8; 3] = [0xef, 0xbb, 0xbf]

pub fn read(file: [u8]) -> Contents fails Malformed {
  var contents = Contents {}, line = 0
  var rest = file.strip_prefix(byte_order_mark) else file
  while not rest.is_empty() {
    line += 1
    end = rest.find_in_or_end(line_ends)
    contents.add_statement(rest[..end].cut('#').0) catch e {
      message = match e {
        Problem(problem) => problem.message
        BadCoordinate(bad) => bad.message
      }

      fail Malformed { line, message }
    }

    rest = rest[end..].strip_prefix("\r\n") else rest[min(end + 1, rest.size)..]
  }

  contents
}

fn Contents.add_statement(edit self, statement: [u8]) {
  var words = statement.words()
  keyword = words.next() else return
  if keyword == "v" {
    if @model.points.size == mesh.max_points { fail Problem.too_large }
    var point = [0; 3]
    for axis in 0..3 {
      point[axis] = numerals.coordinate(words.next() else fail Problem.short_vertex)
    }

    @model.points.push(point)
    if words.next() is not none { @has_extras = true }  // A weight or a color.
  } else if keyword == "f" {
    if @model.faces.size == mesh.max_faces { fail Problem.too_large }
    var face = [PointId(0); 3]
    for corner in 0..3 {
      reference = words.next() else fail Problem.not_triangle
      face[corner] = vertex_id(reference, @model.points.size) else fail Problem.unknown_vertex
    }

    if words.next() is not none { fail Problem.not_triangle }
    @model.faces.push(face)
  } else if extras.any(extra => extra.bytes == keyword) {
    @has_extras = true
  } else {
    fail Problem.unsupported
  }
}

// A reference counts from 1, or back from the latest vertex if it's negative. The numbers of a
// texture coordinate and a normal may follow it, after slashes.
fn vertex_id(reference: [u8], vertex_count: Size) -> PointId? {
  number = try reference.cut('/').0.to_int()
  id = if number < 0 { vertex_count + number } else { number - 1 }
  if 0 <= id < vertex_count { PointId(id) } else { none }
}

// Passes the file to `add` a line at a time.
pub fn write<E>(model: Mesh, add: fn([u8]) fails E) {
  var line = List<u8>()
  for point in model.points {
    set_line(edit line, 'v', point)
    add(line)
  }

  for face in model.faces {
    set_line(edit line, 'f', [Int(face[0]) + 1, Int(face[1]) + 1, Int(face[2]) + 1])
    add(line)
  }
}

fn set_line(edit line: List<u8>, keyword: u8, numbers: [Int; 3]) {
  line.clear()
  line.push(keyword)
  for number in numbers {
    line.push(' ')
    line.extend_number(number, 10)
  }

  line.push('\n')
}
