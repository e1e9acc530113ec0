// Writes a model's triangles and their tags as a Wavefront OBJ file.
import ./labels { Kind }
import ./mesh { Mesh }
import ./numerals { each_zero }
import ./point_list { Points }
import ./tagging { Span, Tagging }

// Returns a range of a file's lines, of which there's one for each point and then one for each
// face. The libraries go with the first line, and the lines that set tags with the face below them.
pub fn lines(model: Mesh, tagged: Tagging, start: Size, end: Size) -> List<u8> {
  count = model.points.count()
  longest_number = if model.points.are_narrow() { 11 } else { 19 }
  var bytes = List.filled((end - start) * (5 + 3 * longest_number) + 8, u8(0))
  var size = 0
  if start == 0 {
    for name in tagged.libraries {
      size = put_name(edit bytes, size, labels.library_keyword, name)
    }
  }

  size += format_points(model.points, min(start, count), min(end, count), edit bytes[size..])
  var face = max(start - count, 0)
  while face < end - count {
    span = tagged.span_of(face)
    if face == span.start { size = put_tags(edit bytes, size, tagged, span) }
    stop = min(span.end, end - count)
    size += format_faces(model.faces[face..stop], edit bytes[size..])
    face = stop
  }

  bytes.truncate(size)
  bytes
}

// Some importers forget the group and the material at an `o` line, so those are then repeated.
fn put_tags(edit buffer: List<u8>, at: Size, tagged: Tagging, span: Span) -> Size {
  above = if span.start == 0 { tagging.no_tags } else { tagged.span_of(span.start - 1).tags }
  is_new_part = tagged.name(span.tags, :part) != tagged.name(above, :part)
  var end = at
  for kind in Kind.all {
    name = tagged.name(span.tags, kind)
    if name != tagged.name(above, kind) or (is_new_part and not name.is_empty()) {
      end = put_name(edit buffer, end, kind.keyword, name)
    }
  }

  end
}

// Returns where the line ends. The buffer grows by as much, so it still has room for the numbers.
fn put_name(edit buffer: List<u8>, at: Size, keyword: Str, name: [u8]) -> Size {
  line = concat([keyword, if name.is_empty() { "" } else { " " }, name, "\n"])
  buffer.grow_by(line.size, 0)
  buffer[at..at + line.size].copy_from(line)
  at + line.size
}

simd fn format_points(points: Points, start: Size, end: Size, edit buffer: [u8]) -> Size {
  var at = 0
  for id in start..end {
    buffer[at] = 'v'
    at += 1
    for coordinate in points.at(id) {
      buffer.store_le16(at, u16(' ') | (u16('-') << 8))
      at = put_digits(edit buffer, at + 1 + Int(coordinate < 0), u64(coordinate.abs()))
    }

    buffer[at] = '\n'
    at += 1
  }

  at
}

simd fn format_faces(faces: [mesh.Face], edit buffer: [u8]) -> Size {
  var at = 0
  for face in faces {
    buffer[at] = 'f'
    at += 1
    for id in face {
      buffer[at] = ' '
      at = put_digits(edit buffer, at + 1, u64(id) + 1)
    }

    buffer[at] = '\n'
    at += 1
  }

  at
}

// Each has the values of four digits, with the first in its lowest byte.
const digit_values = List.filled_by(10_000, n => {
  u32(n / 1000 + ((n / 100 % 10) << 8) + ((n / 10 % 10) << 16) + ((n % 10) << 24))
})

// Returns where the digits end. It may also change a few bytes after them.
inline fn put_digits(edit buffer: [u8], at: Size, number: u64) -> Size {
  if number >= 100_000_000 { return put_many_digits(edit buffer, at, number) }
  high = u32(number) / 10_000
  digits = u64(digit_values[high]) | (u64(digit_values[u32(number) % 10_000]) << 32)
  leading_zeros = (digits | (1 << 56)).trailing_zeros() / 8
  buffer.store_le64(at, (digits | each_zero) >> (8 * leading_zeros))
  at + 8 - leading_zeros
}

fn put_many_digits(edit buffer: [u8], at: Size, number: u64) -> Size {
  end = at + number.ilog10() + 1
  var rest = number
  for i in reverse at..end {
    buffer[i] = '0' + u8(rest % 10)
    rest /= 10
  }

  end
}
