// What the readers of OBJ and STL files have in common.
import ./geometry { Point }
import ./labels { Labels }
import ./mesh { Mesh }
import ./numerals

pub data Contents {
  model: Mesh = Mesh {},
  labels: Labels = Labels {},
  has_extras: Bool = false,         // The file also has things that aren't kept, such as normals.
  has_merged_solids: Bool = false,  // It's a text STL file of more than one solid.
}

pub data Malformed { message: Text }

// A file that's being read in pieces has something that only the reader of a whole file can handle.
pub data NeedsWholeFile {}

pub const line_ends = ascii_set("\r\n")
const byte_order_mark: [u8; 3] = [0xef, 0xbb, 0xbf]

pub fn without_byte_order_mark(file: [u8]) -> [u8] { file.strip_prefix(byte_order_mark) else file }

// A line may end with LF, CR or both.
pub spec fn lines_in(text: [u8]) -> List<List<u8>> {
  decreases text.size

  if text.size == 0 { return [] }
  end = text.find_where(byte => byte == '\r' or byte == '\n') else return [text]
  is_both = text[end] == '\r' and text.get(end + 1) == '\n'
  [text[..end]] + lines_in(text[end + if is_both { 2 } else { 1 }..])
}

// Goes through a file's lines, of which `count` have been given out.
pub type Lines {
  rest: [u8],
  pub readonly count: Size = 0,
  pub readonly all: ProofOnly<List<List<u8>>>,
}
  claim @count <= @all.size and @all[@count..] == lines_in(@rest)

pub fn Lines.of(file: [u8]) -> Lines {
  claim result.count == 0 and result.all == lines_in(without_byte_order_mark(file))

  text = without_byte_order_mark(file)
  Lines { rest: text, all: proof_only(lines_in(text)) }
}

pub fn Lines.next(edit self) -> [u8]? {
  claim if result is some(line) {
    @count == old @count + 1 and line == @all[old @count]
  } else {
    @count == old @count and @count == @all.size
  }

  text = @rest
  if text.is_empty() { return none }
  end = text.find_in_or_end(line_ends)
  @rest = text[end..].strip_prefix("\r\n") else text[min(end + 1, text.size)..]
  @count += 1
  text[..end]
}

// Fails with the number of the latest line.
pub fn Lines.refuse(self, problem: Malformed) -> never fails Malformed {
  refuse("line {@count}: {problem.message}")
}

pub fn refuse(message: Str) -> never fails Malformed { fail Malformed { message } }

// The point has the coordinates that the first three words spell.
pub spec fn spells_point(words: [List<u8>], point: Point) -> Bool {
  words.size >= 3
    and (every axis in 0..3 {
      words[axis].size <= Size.max_items() and spelled(words[axis]) == point[axis]
    })
}

fn spelled(word: [u8]) -> Int? {
  numerals.coordinate(word) catch _ { none }
}

// Reads the next three words as a point.
pub fn read_point(edit words: ByteWordParts) -> Point fails Malformed {
  spec before = (old words).remaining()
  claim if succeeds {
    spells_point(before, result) and words.remaining() == before[3..]
  }

  x = read_coordinate(edit words)
  y = read_coordinate(edit words)
  z = read_coordinate(edit words)
  [x, y, z]
}

fn read_coordinate(edit words: ByteWordParts) -> Int fails Malformed {
  spec before = (old words).remaining()
  claim if succeeds {
    before.size > 0
      and before[0].size <= Size.max_items()
      and spelled(before[0]) == result
      and words.remaining() == before[1..]
  }

  claim if succeeds {
    -geometry.max_coordinate <= result <= geometry.max_coordinate
  }

  word = words.next() else refuse("a vertex needs three coordinates")
  numerals.coordinate(word) catch e { refuse(e.message) }
}

pub type TextFormat = obj | stl

// Somewhere among the words is a vertex or a face: its keyword, and then three numbers.
pub spec fn has_statement(words: [List<u8>], format: TextFormat) -> Bool {
  any at in 0..words.size - 3 { starts_statement(words, at, format) }
}

spec fn starts_statement(words: [List<u8>], at: Int, format: TextFormat) -> Bool {
  require 0 <= at < words.size - 3

  (if format == :stl {
    words[at].equals_no_case_ascii("vertex")
  } else {
    words[at] == "v" or words[at] == "f"
  }) and are_three_numbers(words[at + 1..], words[at] == "f")
}

spec fn are_three_numbers(words: [List<u8>], in_face: Bool) -> Bool {
  words.size >= 3
    and (every k in 0..3 {
      words[k].size <= Size.max_items() and is_number(words[k], in_face, is_last: k == 2)
    })
}

fn is_keyword(word: [u8], format: TextFormat) -> Bool {
  match format {
    :obj => word == "v" or word == "f"
    :stl => word.equals_no_case_ascii("vertex")
  }
}

// A face's numbers may have more after a slash, and a comment may touch a statement's last number.
fn is_number(word: [u8], in_face: Bool, is_last: Bool) -> Bool {
  claim never panics
  claim terminates

  bare = if is_last { word.cut('#').0 } else { word }
  numerals.is_number(if in_face { bare.cut('/').0 } else { bare })
}

// Each vertex or face needs a line of its own. One that's been run onto another line would be taken
// for part of a name or a normal, and lost. So a reader calls this on all the words that it skips.
pub fn refuse_run_on(words: ByteWordParts, format: TextFormat) fails Malformed {
  spec all = words.remaining()
  claim fails == has_statement(all, format)

  var rest = copy words
  spec var done = 0
  while rest.next() is some(word) {
    invariant 0 <= done <= all.size and rest.remaining() == all[done..]
    invariant every at in 0..min(done, all.size - 3) { not starts_statement(all, at, format) }

    if is_keyword(word, format) and starts_with_three_numbers(rest, in_face: word == "f") {
      refuse("each vertex or face needs a line of its own")
    }

    spec done += 1
  }
}

fn starts_with_three_numbers(words: ByteWordParts, in_face: Bool) -> Bool {
  claim result == are_three_numbers(words.remaining(), in_face)

  var rest = copy words
  is_number(rest.next() else return false, in_face, is_last: false)
    and is_number(rest.next() else return false, in_face, is_last: false)
    and is_number(rest.next() else return false, in_face, is_last: true)
}
