// Reads one piece of an OBJ file, whose faces may use the vertices of earlier pieces.
part of obj

pub type Piece {
  contents: Contents = Contents {},
  earlier_needed: Int = 0,  // How many vertices the earlier pieces must have.
  // The corners that count back from a vertex, each with its place from the piece's first vertex.
  relative: List<(Size, Int)> = [],
}
  claim @earlier_needed >= 0
  claim mesh.uses_only(@contents.model.faces, @earlier_needed + @contents.model.points.count())
  claim every entry in @relative { entry.1 < @contents.model.points.count() }

// The usual kinds of line are read quickly, and the rest as a whole file's are.
pub fn read_piece(text: [u8]) -> Piece fails NeedsWholeFile {
  // `pieces.own_lines` cuts the file just after line endings. So this can only be true of the piece
  // that has the file's last line, and `read` then gives the refusal.
  if may_be_cut_short(text) { fail NeedsWholeFile {} }

  var piece = Piece {}, at = 0
  while at < text.size {
    at = read_usual_lines(text, at, edit piece)
    line = text[at..at + text[at..].find_in_or_end(model_file.line_ends)]
    if line.has(0) { fail NeedsWholeFile {} }
    piece.add_line(line) catch Malformed(_) { fail NeedsWholeFile {} }
    at += line.size + 1
  }

  piece
}

// Returns the piece's contents, given how many vertices come before it.
pub fn Piece.placed_after(take self, earlier: Size) -> Contents fails NeedsWholeFile {
  claim if succeeds {
    mesh.uses_only(result.model.faces, earlier + result.model.points.count())
  }

  if earlier < @earlier_needed { fail NeedsWholeFile {} }
  var contents = take @contents
  for (corner, place) in @relative {
    contents.model.faces[corner / 3][corner % 3] = PointId.of(earlier + place)
      else fail NeedsWholeFile {}
  }

  contents
}

fn Piece.add_line(edit self, line: [u8]) fails Malformed {
  var words = line.cut('#').0.words()
  if words.next() != "f".bytes { return add_line(edit @contents, line) }

  var face = [PointId(0); 3]
  count = @contents.model.points.count()
  for corner in 0..3 {
    number = words.next()?.cut('/').0.to_int() else refuse("it isn't a reference")
    if number == 0 or not -mesh.max_points <= number <= mesh.max_points {
      refuse("it's out of range")
    }

    @earlier_needed = max(@earlier_needed, number.abs() - count)
    if number > 0 {
      face[corner] = PointId(number - 1)
    } else {
      @relative.push((3 * @contents.model.faces.size + corner, count + number))
    }
  }

  if words.next() is not none { refuse("a face isn't a triangle") }
  @contents.model.faces.push(face)
}

// Each number is read from a window that's sure to hold it and whatever ends it.
const window_size = 32

// Reads lines such as "v 1 -2 3.000" and "f 1 2/2/2 3//3", whose numbers have up to 8 digits, until
// it comes to another kind or nears the end. Returns where it stopped.
simd fn read_usual_lines(text: [u8], start: Size, edit piece: Piece) -> Size {
  edit model = piece.contents.model
  var at = start
  while at + 4 * window_size <= text.size and model.points.are_narrow() {
    line = text[at..at + 4 * window_size]
    var end = 0
    if line.starts_with("f ") {
      (a, after_a) = reference_at(line, 2)
      (b, after_b) = reference_at(line, after_a + 1)
      (c, after_c) = reference_at(line, after_b + 1)
      end = line_end(line, after_a, after_b, after_c)
      if end == 0 or min(a, min(b, c)) == 0 { break }
      model.faces.push([a - 1, b - 1, c - 1])
      piece.earlier_needed =
        max(piece.earlier_needed, Int(max(a, max(b, c))) - model.points.narrow.size)
    } else if line.starts_with("v ") {
      (x, after_x) = coordinate_at(line, 2) else break
      (y, after_y) = coordinate_at(line, after_x + 1) else break
      (z, after_z) = coordinate_at(line, after_y + 1) else break
      end = line_end(line, after_x, after_y, after_z)
      if end == 0 { break }
      model.points.narrow.push([x, y, z])
    } else {
      break
    }

    at += end
  }

  at
}

// Returns where the next line starts, or 0 unless the numbers end in two spaces and a line ending.
inline fn line_end(line: [u8], first: Size, second: Size, third: Size) -> Size {
  if line[first] != ' ' or line[second] != ' ' { return 0 }
  if line[third] == '\n' {
    third + 1
  } else if line[third..].starts_with("\r\n") {
    third + 2
  } else {
    0
  }
}

// Returns the number, or 0 if there's none, and where it and any slashes and digits after it end.
inline fn reference_at(line: [u8], start: Size) -> (u32, Size) {
  (number, size) = digits_at(line, start)
  var end = start + size
  if line[end] == '/' {
    while end < start + window_size - 2 and line[end] is '/'..='9' { end += 1 }
  }

  (number, end)
}

inline fn coordinate_at(line: [u8], start: Size) -> (i32, Size)? {
  sign = Int(line[start] == '-')
  (magnitude, size) = digits_at(line, start + sign)
  if size == 0 { return none }
  var end = start + sign + size
  if line[end] == '.' {
    end += 1 + (line.load_le64(end + 1) ^ each_zero).trailing_zeros() / 8
  }

  (i32((1 - 2 * sign) * Int(magnitude)), end)
}

// Returns the value of up to eight digits, and how many there are, by working on them as one word.
inline fn digits_at(line: [u8], start: Size) -> (u32, Size) {
  word = line.load_le64(start) ^ each_zero
  size = (((word +% 0x7676_7676_7676_7676) | word) & 0x8080_8080_8080_8080).trailing_zeros() / 8
  if size == 0 { return (0, 0) }

  // Neighboring digits are joined into pairs, and then into fours and into eight.
  digits = word <<% (64 - 8 * size)
  pairs = ((digits *% (1 + (10 << 8))) >> 8) & 0x00ff_00ff_00ff_00ff
  fours = ((pairs *% (1 + (100 << 16))) >> 16) & 0x0000_ffff_0000_ffff
  (u32((fours *% (1 + (10_000 << 32))) >> 32), size)
}
