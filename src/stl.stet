// Reads and writes STL files, both binary and text. The order of a triangle's corners says which
// way it faces, so the normals in a file are ignored, and worked out again for writing.
part stl_pieces

import parallel
import ./geometry { Point, Triangle, max_coordinate, minus }
import ./mesh { Builder, Face, Mesh, PointId }
import ./model_file { Contents, Lines, Malformed, NeedsWholeFile, refuse }
import ./numerals { BadCoordinate }
import ./point_list { Points }

// A binary file has an 80-byte comment and a count. Then each triangle has a record, with a normal
// and three corners as 32-bit floats, and two bytes that may hold a color.
const comment_size = 80
pub const header_size = 84
pub const record_size = 50

pub fn is_stl(file: [u8]) -> Bool {
  is_binary(file)
    or model_file.without_byte_order_mark(file).trim_start().starts_with_no_case_ascii("solid")
}

// A binary file may begin with "solid" too. One that's been cut short is known by its zero bytes.
fn is_binary(file: [u8]) -> Bool { has_binary_size(file, file.size) or file.has(0) }

pub fn has_binary_size(header: [u8], file_size: Size) -> Bool {
  header.le32(comment_size) is some(count) and file_size == header_size + record_size * Int(count)
}

// Some exporters give the whole model's color in the comment.
pub fn has_color(header: [u8]) -> Bool { header.first_items(comment_size).contains("COLOR=") }

pub fn read(file: [u8]) -> Contents fails Malformed {
  claim if succeeds { result.model.is_valid_within_limits() }

  if is_binary(file) { read_binary(file) } else { read_text(file) }
}

fn read_binary(file: [u8]) -> Contents fails Malformed {
  claim if succeeds { result.model.is_valid_within_limits() }
  claim if succeeds {
    file.size == header_size + record_size * result.model.faces.size
  }

  if not has_binary_size(file, file.size) {
    refuse("it isn't text, and it isn't a complete binary STL file")
  }

  var built = Builder.new(), has_extras = has_color(file)
  for record in file[header_size..].chunks(record_size) {
    triangle = corners_of(record) catch e {
      refuse("triangle {built.mesh.faces.size + 1}: {e.message}")
    }

    add(edit built, triangle)
    if record.load_le16(record_size - 2) != 0 { has_extras = true }
  }

  Contents { model: built.finish(), has_extras }
}

fn corners_of(record: [u8]) -> Triangle fails BadCoordinate {
  [point_at(record, 12), point_at(record, 24), point_at(record, 36)]
}

fn point_at(record: [u8], start: Size) -> Point fails BadCoordinate {
  point_from([record.load_le32(start), record.load_le32(start + 4), record.load_le32(start + 8)])
}

inline fn point_from(bits: Bits) -> Point fails BadCoordinate {
  [coordinate_from(bits[0]), coordinate_from(bits[1]), coordinate_from(bits[2])]
}

inline fn coordinate_from(bits: u32) -> Int fails BadCoordinate {
  value = F64(F32.from_bits(bits))
  if value.is_nan() { fail :not_a_number }
  if value != value.floor() { fail :not_whole }
  value.to_int(-max_coordinate, max_coordinate) else fail :too_large
}

const facet_keywords: List<Text> = [
  "facet", "outer", "vertex", "vertex", "vertex", "endloop", "endfacet",
]

// A file may have several solids, each of which is a list of facets.
type TextReader {
  built: Builder = Builder.new(),
  is_in_solid: Bool = false,
  ended_solids: Size = 0,
  facet_line: Size = 0,  // Which of `facet_keywords` comes next.
  corners: List<Point> = [],
}
  claim @built.mesh.is_valid_with_few_points() and @built.mesh.faces.size <= mesh.max_faces
  claim @facet_line < facet_keywords.size and (@is_in_solid or @facet_line == 0)
  claim @corners.size == if @facet_line is 3 | 4 { @facet_line - 2 } else { 0 }

spec fn is_vertex(line: [u8]) -> Bool {
  line.word_list().first() is some(keyword) and keyword.equals_no_case_ascii("vertex")
}

spec fn vertex_count(lines: [List<u8>]) -> Int { lines.count(line => is_vertex(line)) }

// The line either is this corner and nothing else, or has no vertex anywhere in it.
spec fn is_read(line: [u8], corner: Point?) -> Bool {
  words = line.word_list()
  if not is_vertex(line) { return not model_file.has_statement(words, :stl) }
  words.size == 4 and corner is some(point) and model_file.spells_point(words[1..], point)
}

// The model's corners are just the file's vertices, in their order.
fn read_text(file: [u8]) -> Contents fails Malformed {
  spec all = model_file.lines_in(model_file.without_byte_order_mark(file))
  claim if succeeds { result.model.is_valid_within_limits() }
  claim if succeeds { 3 * result.model.faces.size == vertex_count(all) }
  claim if succeeds {
    every i, line in all { is_read(line, result.model.corner(vertex_count(all[..i]))) }
  }

  var reader = TextReader {}, lines = Lines.of(file)
  while lines.next() is some(line) {
    invariant reader.corner_count() == vertex_count(lines.all[..lines.count])
    invariant every i in 0..lines.count {
      is_read(lines.all[i], reader.corner(vertex_count(lines.all[..i])))
        and (if is_vertex(lines.all[i]) { vertex_count(lines.all[..i]) < reader.corner_count() })
    }

    reader.add_line(line) catch e { lines.refuse(e) }
  }

  if reader.is_in_solid { refuse("the file ends before endsolid") }
  Contents { model: (take reader.built).finish(), has_merged_solids: reader.ended_solids > 1 }
}

spec fn TextReader.corner_count(self) -> Int { 3 * @built.mesh.faces.size + @corners.size }

spec fn TextReader.corner(self, n: Int) -> Point? {
  made = 3 * @built.mesh.faces.size
  if n < made { @built.mesh.corner(n) } else { @corners.get(n - made) }
}

fn TextReader.add_line(edit self, line: [u8]) fails Malformed {
  claim if succeeds {
    @corner_count() == (old self).corner_count() + Int(is_vertex(line))
  }

  claim if succeeds {
    every n in 0..(old self).corner_count() { @corner(n) == (old self).corner(n) }
  }

  claim if succeeds { is_read(line, @corner((old self).corner_count())) }

  var words = line.words()
  keyword = words.next() else return
  if @is_in_solid and @facet_line == 0 and keyword.equals_no_case_ascii("endsolid") {
    @is_in_solid = false
    @ended_solids += 1
    model_file.refuse_run_on(words, :stl)
    return
  }

  expected = if @is_in_solid { facet_keywords[@facet_line][..] } else { "solid" }
  if not keyword.equals_no_case_ascii(expected) { refuse("expected {expected}") }
  if expected == "vertex" {
    corner = model_file.read_point(edit words)
    if words.next() is not none { refuse("a vertex has more than three coordinates") }
    if @corners is [a, b] {
      add(edit @built, [a, b, corner])
      @corners.clear()
    } else {
      @corners.push(corner)
    }
  } else {
    model_file.refuse_run_on(words, :stl)
  }

  if @is_in_solid { @facet_line = (@facet_line + 1) % facet_keywords.size }
  @is_in_solid = true
}

fn add(edit built: Builder, triangle: Triangle) fails Malformed {
  spec made = 3 * (old built).mesh.faces.size
  claim if succeeds { built.mesh.faces.size == (old built).mesh.faces.size + 1 }
  claim if succeeds {
    every k in 0..3 { built.mesh.corner(made + k) == triangle[k] }
  }

  claim if (old built).mesh.is_valid_with_few_points() {
    every n in 0..made { built.mesh.corner(n) == (old built).mesh.corner(n) }
  }

  if built.mesh.faces.size == mesh.max_faces { refuse("the model has too many triangles") }
  built.add_triangle(triangle)
}

pub fn fits_floats(points: Points) -> Bool {
  claim if result { are_all_floats(points) }

  verdicts = parallel.filled_by(points.count().ceil_div(block_size), block => {
    all_fit(points, block * block_size, min((block + 1) * block_size, points.count()))
  })

  prove every id in 0..points.count() {
    if verdicts[id / block_size] { are_floats(points.at(id)) }
  }

  not verdicts.has(false)
}

const block_size = 1 << 14

fn all_fit(points: Points, start: Size, end: Size) -> Bool {
  require end <= points.count()
  claim result == (every id in start..end { are_floats(points.at(id)) })

  for id in start..end {
    [x, y, z] = points.at(id)
    if not (is_float(x) and is_float(y) and is_float(z)) { return false }
  }

  true
}

// No coordinate would be rounded.
pub spec fn are_all_floats(points: Points) -> Bool {
  every id in 0..points.count() { are_floats(points.at(id)) }
}

spec fn are_floats(point: Point) -> Bool {
  every n in point { F64(F32(n)).to_int() == n }
}

inline fn is_float(n: Int) -> Bool { F64(F32(n)).to_int() == n }

// Returns the part of a binary file that has this range of faces. The first part has the header.
pub fn records(model: Mesh, start: Size, end: Size) -> List<u8> {
  spec header = if start == 0 { header_size } else { 0 }
  claim result.size == header + (end - start) * record_size
  claim if start == 0 { result.load_le32(comment_size) == model.faces.size }
  claim every i in 0..end - start {
    holds_face(result[header..], i, model.points, model.faces[start + i])
  }

  var bytes = List<u8>()
  if start == 0 {
    bytes = concat(["facetpack".pad_end(comment_size), u32(model.faces.size).le_bytes()])
  }

  first = bytes.size
  bytes.grow_by((end - start) * record_size, 0)
  format_records(model.points, model.faces[start..end], edit bytes[first..])
  bytes
}

simd fn format_records(points: Points, faces: [Face], edit buffer: [u8]) {
  require buffer.size == faces.size * record_size
  claim every i in 0..faces.size { holds_face(buffer, i, points, faces[i]) }

  for i, [a, b, c] in faces {
    invariant every done in 0..i { holds_face(buffer, done, points, faces[done]) }

    edit record = buffer[i * record_size..(i + 1) * record_size]
    triangle = [points.at(a), points.at(b), points.at(c)]
    put_record(edit record, unit_normal(triangle), triangle)
  }
}

inline fn put_record(edit record: [u8], normal: [F64; 3], triangle: Triangle) {
  require record.size == record_size
  claim every k in 0..3 { holds_point(record, 12 + 12 * k, triangle[k]) }

  for axis in 0..3 { record.store_le32(4 * axis, F32(normal[axis]).bits()) }
  put_point(edit record[12..24], triangle[0])
  put_point(edit record[24..36], triangle[1])
  put_point(edit record[36..48], triangle[2])
}

inline fn put_point(edit bytes: [u8], point: Point) {
  claim holds_point(bytes, 0, point)

  bytes.store_le32(0, F32(point[0]).bits())
  bytes.store_le32(4, F32(point[1]).bits())
  bytes.store_le32(8, F32(point[2]).bits())
}

// The record with this index has the face's corners in their order, each as three floats.
spec fn holds_face(records: [u8], index: Int, points: Points, face: Face) -> Bool {
  every k in 0..3 {
    face[k] < points.count()
      and holds_point(records, index * record_size + 12 + 12 * k, points.at(face[k]))
  }
}

spec fn holds_point(bytes: [u8], at: Int, point: Point) -> Bool {
  0 <= at <= bytes.size - 12
    and bytes.load_le32(at) == F32(point[0]).bits()
    and bytes.load_le32(at + 4) == F32(point[1]).bits()
    and bytes.load_le32(at + 8) == F32(point[2]).bits()
}

// The same, for a text file.
pub fn facets(model: Mesh, start: Size, end: Size) -> List<u8> {
  var text = if start == 0 { "solid model\n" } else { "" }
  for face in start..end {
    triangle = model.triangle(face)
    [i, j, k] = unit_normal(triangle)
    text.add("facet normal {i.to_fixed(6)} {j.to_fixed(6)} {k.to_fixed(6)}\n  outer loop\n")
    for [x, y, z] in triangle { text.add("    vertex {x} {y} {z}\n") }
    text.add("  endloop\nendfacet\n")
  }

  if end == model.faces.size { text.add("endsolid model\n") }
  text.into_bytes()
}

// A triangle with no area gets a normal of zero.
inline fn unit_normal(triangle: Triangle) -> [F64; 3] {
  u = minus(triangle[1], triangle[0])
  v = minus(triangle[2], triangle[0])
  (x, y, z) = (
    cross_term(u[1], v[2], u[2], v[1]),
    cross_term(u[2], v[0], u[0], v[2]),
    cross_term(u[0], v[1], u[1], v[0]),
  )
  length = (x * x + y * y + z * z).sqrt()
  if length == 0.0 { [0.0; 3] } else { [x / length, y / length, z / length] }
}

// Returns a * b - c * d, which is only rounded at the end.
inline fn cross_term(a: Int, b: Int, c: Int, d: Int) -> F64 {
  exact = i128(a) * i128(b) - i128(c) * i128(d)
  if Int.of(exact) is some(small) { F64(small) } else { F64(exact) }
}
