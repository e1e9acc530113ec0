// What the readers of OBJ and STL files have in common.
import ../geometry
import ./mesh { Mesh }
import ../numerals
import ./tags { Tagging }

pub data Contents {
  model: Mesh = Mesh {},
  tagging: Tagging? = none,  // STL has none.
  has_extras: Bool = false,  // The file also has things that aren't kept, such as normals.
  solid_count: Size = 0,     // Only text STL has any.
}

pub data Malformed { message: Text }

const line_ends = ascii_set("\r\n")
const byte_order_mark: [u8; 3] = [0xef, 0xbb, 0xbf]

pub fn without_byte_order_mark(file: [u8]) -> [u8] { file.strip_prefix(byte_order_mark) else file }

// Visits each line, which may end with LF, CR or both. A failure is given the line's number.
pub fn for_each_line(file: [u8], visit: fn([u8]) fails Malformed) fails Malformed {
  var rest = without_byte_order_mark(file), line = 0
  while not rest.is_empty() {
    line += 1
    end = rest.find_in_or_end(line_ends)
    visit(rest[..end]) catch e { fail Malformed { message: "line {line}: {e.message}" } }
    rest = rest[end..].strip_prefix("\r\n") else rest[min(end + 1, rest.size)..]
  }
}

pub fn refuse(message: Str) -> never fails Malformed { fail Malformed { message } }

// Reads the next three words as a point.
pub fn read_point(edit words: ByteWordParts) -> geometry.Point fails Malformed {
  var point = [0; 3]
  for axis in 0..3 {
    word = words.next() else refuse("a vertex needs three coordinates")
    point[axis] = numerals.coordinate(word) catch e { refuse(e.message) }
  }

  point
}

// Fails if a keyword and three numbers come after the first word of a line.
pub fn refuse_run_on(line: [u8], keywords: [Str]) fails Malformed {
  words = line.words().list()
  for at in 1..words.size - 3 {
    numbers = [words[at + 1], words[at + 2], words[at + 3].cut('#').0].map(word => {
      if words[at] == "f" { word.cut('/').0 } else { word }
    })

    if keywords.any(keyword => keyword.bytes == words[at])
        and numbers.all(word => numerals.is_number(word)) {
      refuse("each vertex or face needs a line of its own")
    }
  }
}
