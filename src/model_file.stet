// What the readers of OBJ and STL files have in common.
import ./geometry
import ./mesh { Mesh }
import ./numerals

pub data Contents {
  model: Mesh = Mesh {},
  has_extras: Bool = false,  // The file also has things that aren't kept, such as materials.
}

pub data Malformed { message: Text }

// A file that's being read in pieces has something that only the reader of a whole file can handle.
pub data NeedsWholeFile {}

pub const line_ends = ascii_set("\r\n")
const byte_order_mark: [u8; 3] = [0xef, 0xbb, 0xbf]

pub fn without_byte_order_mark(file: [u8]) -> [u8] { file.strip_prefix(byte_order_mark) else file }

// Visits each line, which may end with LF, CR or both. A failure is given the line's number.
pub fn for_each_line(file: [u8], visit: fn([u8]) fails Malformed) fails Malformed {
  var rest = without_byte_order_mark(file), line = 0
  while not rest.is_empty() {
    line += 1
    end = rest.find_in_or_end(line_ends)
    visit(rest[..end]) catch e { fail Malformed { message: "line {line}: {e.message}" } }
    rest = rest[end..].strip_prefix("\r\n") else rest[min(end + 1, rest.size)..]
  }
}

pub fn refuse(message: Str) -> never fails Malformed { fail Malformed { message } }

// Reads the next three words as a point.
pub fn read_point(edit words: ByteWordParts) -> geometry.Point fails Malformed {
  var point = [0; 3]
  for axis in 0..3 {
    word = words.next() else refuse("a vertex needs three coordinates")
    point[axis] = numerals.coordinate(word) catch e { refuse(e.message) }
  }

  point
}

// Passes over the rest of a line, such as a name or a normal, and returns whether it had any words.
// Fails if they have a keyword and three numbers, since those would be part of a triangle.
pub fn skip_rest(words: ByteWordParts, is_keyword: pure fn([u8]) -> Bool) -> Bool fails Malformed {
  var rest = copy words, has_words = false
  while rest.next() is some(word) {
    has_words = true
    if is_keyword(word) and starts_with_three_numbers(rest) {
      refuse("each vertex or face needs a line of its own")
    }
  }

  has_words
}

fn starts_with_three_numbers(words: ByteWordParts) -> Bool {
  var rest = copy words
  for _ in 0..3 {
    if not looks_like_number(rest.next() else return false) { return false }
  }

  true
}

fn looks_like_number(word: [u8]) -> Bool { word.first() is some('0'..='9' | '-' | '+' | '.') }
