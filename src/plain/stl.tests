// Reads and writes STL files, both binary and text. The order of a triangle's corners says which
// way it faces, so the normals in a file are ignored, and worked out again for writing.
import ../geometry { Axis, Point, Triangle, Vector, max_coordinate, minus }
import ./mesh { Builder, Mesh }
import ./model_file { Contents, Malformed, refuse }
import ../numerals { BadCoordinate }

// A binary file has an 80-byte comment and a count. Then each triangle has a record, with a normal
// and three corners as 32-bit floats, and two bytes that may hold a color.
const comment_size = 80
const header_size = 84
const record_size = 50

pub fn is_stl(file: [u8]) -> Bool {
  is_binary(file)
    or model_file.without_byte_order_mark(file).trim_start().starts_with_no_case_ascii("solid")
}

// A binary file may begin with "solid" too. One that's been cut short is known by its zero bytes.
fn is_binary(file: [u8]) -> Bool { has_binary_size(file) or file.has(0) }

fn has_binary_size(file: [u8]) -> Bool {
  file.le32(comment_size) is some(count) and file.size == header_size + record_size * Int(count)
}

pub fn read(file: [u8]) -> Contents fails Malformed {
  if is_binary(file) { read_binary(file) } else { read_text(file) }
}

fn read_binary(file: [u8]) -> Contents fails Malformed {
  if not has_binary_size(file) {
    refuse("it isn't text, and it isn't a complete binary STL file")
  }

  var built = Builder.new(), has_extras = file[..comment_size].contains("COLOR=")
  for record in file[header_size..].chunks(record_size) {
    triangle = corners_of(record) catch e {
      refuse("triangle {built.mesh.faces.size + 1}: {e.message}")
    }

    add(edit built, triangle)
    if record.load_le16(record_size - 2) != 0 { has_extras = true }
  }

  Contents { model: built.finish(), has_extras }
}

fn corners_of(record: [u8]) -> Triangle fails BadCoordinate {
  [point_at(record, 12), point_at(record, 24), point_at(record, 36)]
}

fn point_at(record: [u8], start: Size) -> Point fails BadCoordinate {
  var point = [0; 3]
  for axis in 0..3 {
    value = F64(F32.from_bits(record.load_le32(start + 4 * axis)))
    if value.is_nan() { fail :not_a_number }
    if value != value.floor() { fail :not_whole }
    point[axis] = value.to_int(-max_coordinate, max_coordinate) else fail :too_large
  }

  point
}

const facet_keywords: List<Text> = [
  "facet", "outer", "vertex", "vertex", "vertex", "endloop", "endfacet",
]

// A file may have several solids, each of which is a list of facets.
type TextReader {
  built: Builder = Builder.new(),
  is_in_solid: Bool = false,
  solid_count: Size = 0,
  facet_line: Size = 0,  // Which of `facet_keywords` comes next.
  corners: List<Point> = [],
}

fn read_text(file: [u8]) -> Contents fails Malformed {
  var reader = TextReader {}
  model_file.for_each_line(file, line => reader.add_line(line))
  if reader.is_in_solid { refuse("the file ends before endsolid") }
  Contents { model: (take reader.built).finish(), solid_count: reader.solid_count }
}

fn TextReader.add_line(edit self, line: [u8]) fails Malformed {
  var words = line.words()
  keyword = words.next() else return
  model_file.refuse_run_on(line.lower_ascii(), ["vertex"])
  if @is_in_solid and @facet_line == 0 and keyword.equals_no_case_ascii("endsolid") {
    @is_in_solid = false
    return
  }

  expected = if @is_in_solid { facet_keywords[@facet_line][..] } else { "solid" }
  if not keyword.equals_no_case_ascii(expected) { refuse("expected {expected}") }
  if @is_in_solid { @facet_line = (@facet_line + 1) % facet_keywords.size }
  @is_in_solid = true
  if expected == "solid" { @solid_count += 1 }
  if expected != "vertex" { return }

  @corners.push(model_file.read_point(edit words))
  if words.next() is not none { refuse("a vertex has more than three coordinates") }
  if @corners is [a, b, c] {
    add(edit @built, [a, b, c])
    @corners.clear()
  }
}

fn add(edit built: Builder, triangle: Triangle) fails Malformed {
  if built.mesh.faces.size == mesh.max_faces { refuse("the model has too many triangles") }
  built.add_triangle(triangle)
}

// Passes the file to `put` a piece at a time. It's binary, unless a float would round a coordinate.
pub fn write<E>(model: Mesh, put: fn([u8]) fails E) {
  fits_floats = model.points.all(point => point.all(n => F64(F32(n)).to_int() == n))
  if fits_floats { write_binary(model, put) } else { write_text(model, put) }
}

fn write_binary<E>(model: Mesh, put: fn([u8]) fails E) {
  put("facetpack".pad_end(comment_size))
  put(u32(model.faces.size).le_bytes())

  var record = List<u8>()
  for face in 0..model.faces.size {
    triangle = model.triangle(face)
    record.clear()
    for component in unit_normal(triangle) { record.put_le32(F32(component).bits()) }
    for point in triangle {
      for coordinate in point { record.put_le32(F32(coordinate).bits()) }
    }

    record.put_le16(0)
    put(record)
  }
}

fn write_text<E>(model: Mesh, put: fn([u8]) fails E) {
  put("solid model\n")
  for face in 0..model.faces.size {
    triangle = model.triangle(face)
    [i, j, k] = unit_normal(triangle)
    put("facet normal {i.to_fixed(6)} {j.to_fixed(6)} {k.to_fixed(6)}\n  outer loop\n")
    for [x, y, z] in triangle { put("    vertex {x} {y} {z}\n") }
    put("  endloop\nendfacet\n")
  }

  put("endsolid model\n")
}

// A triangle with no area gets a normal of zero.
fn unit_normal(triangle: Triangle) -> [F64; 3] {
  u = minus(triangle[1], triangle[0])
  v = minus(triangle[2], triangle[0])
  (x, y, z) = (cross_term(u, v, 1, 2), cross_term(u, v, 2, 0), cross_term(u, v, 0, 1))
  length = (x * x + y * y + z * z).sqrt()
  if length == 0.0 { [0.0; 3] } else { [x / length, y / length, z / length] }
}

fn cross_term(u: Vector, v: Vector, i: Axis, j: Axis) -> F64 {
  F64(i128(u[i]) * i128(v[j]) - i128(u[j]) * i128(v[i]))
}
