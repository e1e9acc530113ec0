import random
import ./geometry { Triangle }
import ./plain/obj as plain_obj
import ./plain/stl as plain_stl
import ./plain/tags as plain_tags
import ./samples { Near }

// A file's triangles, their tags, and whether it has extras.
type Found = (List<Triangle>, plain_tags.Tagging, Bool)

fn found_in(contents: Contents) -> Found {
  (
    samples.triangles_of(contents.model),
    samples.plain_tagging(contents.labels, contents.model.faces.size),
    contents.has_extras,
  )
}

// Returns none if the pieces can't tell.
fn read_in_pieces(file: [u8], size: Size) -> Found? {
  contents = read(file.size, size, (at, edit buffer) => {
    buffer.copy_from(file[at..at + buffer.size])
  }) catch _ {
    return none
  }

  found_in(contents)
}

// The readers of whole files have the proofs, and the plain ones share no code with the pieces.
fn read_whole(file: [u8]) -> Found? {
  contents = (if stl.is_stl(file) { stl.read(file) } else { obj.read(file) }) catch _ {
    expect read_plainly(file) is none
    return none
  }

  found = found_in(contents)
  expect read_plainly(file) == found
  found
}

fn read_plainly(file: [u8]) -> Found? {
  contents = (if plain_stl.is_stl(file) {
    plain_stl.read(file)
  } else {
    plain_obj.read(file)
  }) catch _ {
    return none
  }

  (
    List.filled_by(contents.model.faces.size, id => contents.model.triangle(id)),
    contents.tagging else plain_tags.untagged(contents.model.faces.size),
    contents.has_extras,
  )
}

fn one_of(edit rng: random.Rng, texts: [Str]) -> Text { copy texts[rng.below(texts.size)] }

// Any OBJ file that's valid, and whose lines are under 100 bytes. Most lines are of the usual
// kinds.
fn any_obj(edit rng: random.Rng) -> List<u8> {
  ending = one_of(edit rng, ["\n", "\n", "\r\n", "\r"])
  var file = one_of(edit rng, ["", "\u{feff}"]), count = 0
  for _ in 0..rng.below(300) {
    while rng.below(10) == 0 {
      file.add(one_of(edit rng, ["o", "g", " g", "usemtl", "mtllib"]))
      file.add(one_of(edit rng, ["", " ", " cap", "\tcut  glass ", " Material #25", " v 2 50ml 6"]))
      file.add(ending)
    }

    if rng.below(40) == 0 {
      file.add(one_of(edit rng, ["s off", "s 0", "s\t0 # flat"]) + ending)
    }

    is_odd = rng.below(8) == 0
    is_face = count > 0 and rng.below(2) == 0
    file.add(if is_face { "f" } else { "v" })
    for _ in 0..3 {
      file.add(if is_odd { one_of(edit rng, [" ", "  ", "\t", " +"]) } else { " " })
      if is_face {
        number = 1 + rng.below(count)
        file.add("{if not is_odd and rng.below(20) == 0 { -number } else { number }}")
        file.add(one_of(edit rng, ["", "", "", "/7", "//12345", "/1/2", "/x"]))
      } else {
        digits = if rng.below(200) == 0 { 16 } else { 1 + rng.below(9) }
        file.add(
          "{if not is_odd and rng.below(2) == 0 { "-" } else { "" }}{rng.below(Int(10).pow(digits))}"
        )
        file.add(one_of(edit rng, ["", "", "", ".", ".000000", ".000000000", ".0e0"]))
      }
    }

    if is_odd {
      file.add(one_of(edit rng, [" ", " # note", "{ending}vn 0 0 1", ending]))
    }

    file.add(ending)
    count += Int(not is_face)
  }

  concat([file, one_of(edit rng, ["", "", " ", "# the end"])])
}

// Changes a byte, so that the file may or may not still be valid.
fn spoil(edit rng: random.Rng, edit file: [u8]) {
  bytes = "0019 \n\r-./#vfe\u{0}\u{7f}".bytes
  if not file.is_empty() { file[rng.below(file.size)] = bytes[rng.below(bytes.size)] }
}

test "an OBJ file reads as it does whole, and is only given up on if it's refused" (seed: u32) {
  var rng = random.new(seed), file = any_obj(edit rng)
  size = 3200 + rng.below(500)
  expect read_in_pieces(file, size) is not none and read_in_pieces(file, size) == read_whole(file)
  for _ in 0..5 {
    var spoiled = copy file
    spoil(edit rng, edit spoiled)
    expect read_in_pieces(spoiled, size) == read_whole(spoiled)
  }
}

test "a piece may begin and end anywhere in a line" {
  file = "v 1 2 3\r\nv 4 5 6\r\n\r\nv 7 8 9\r\nf 1 -2 3\r\n".repeat(20)
  expect read_in_pieces(file, each(160..210)) == read_whole(file)
}

test "a face can't use a vertex that's below it, in any piece" {
  vertices = "v 1 2 3\n".repeat(50)
  reference = each("51", "-51", "0", "4294967297")
  expect read_in_pieces("{vertices}f 1 2 {reference}\n{vertices}", each(200, 4000)) is none
}

test "a line that's too long for a piece, or a text STL file, is left to be read whole" {
  expect read_in_pieces("# {"x".repeat(300)}\nv 1 2 3\n", 160) is none
  expect read_in_pieces("solid\nendsolid\n", 160) is none
}

test "a binary STL file reads as it does whole" (corners: List<[Near; 3]>, seed: u32) {
  var rng = random.new(seed)
  wide: Triangle = [[0, 0, 0], [1 << 40, 0, 0], [0, -1, 0]]
  triangles = samples.crowded(corners) + [wide] + samples.ornament(1, 3)
  var file = samples.stl_file(samples.mesh_of(triangles))
  expect read_in_pieces(file, 100) == (triangles, plain_tags.untagged(triangles.size), false)
  at = rng.below(75)
  if each(false, true) { file[at..at + 6].copy_from("COLOR=") }
  spoil(edit rng, edit file)
  expect read_in_pieces(file, 100) == read_whole(file)
}

test "a face that's run onto another line isn't lost in a piece" {
  filler = "v 1 2 3\n".repeat(50)
  line = "{each("v 4 5 6", "vn 0 0 1", "g lid", "f 3 2 1")} f 1 2 3"
  expect read_in_pieces("{filler}{line}\n{filler}", each(400, 4000)) is none
}

test "wherever an OBJ file is cut, it's refused or gives the first of its own triangles" (
  seed: u32,
) {
  var rng = random.new(seed)
  file = any_obj(edit rng)
  (triangles, _, _) = read_whole(file) else panic("it's valid")
  for _ in 0..10 {
    start = file[..rng.below(file.size + 1)]
    found = read_whole(start)
    expect read_in_pieces(start, 3200) == found
    if found is some((kept, _, _)) { expect kept == triangles.first_items(kept.size) }
    if start.last() is some('\n' | '\r') { expect found is not none }
  }
}

test "only a blank or a comment may follow the last line ending, wherever the pieces meet" {
  lines = "v 1 2 3{each("\n", "\r", "\r\n")}".repeat(45)
  size = each(170..210)
  for last in ["", " \t", "#", " # f 1 2 3"] {
    expect read_whole("{lines}{last}") is not none
    expect read_in_pieces("{lines}{last}", size) == read_whole("{lines}{last}")
  }

  for last in ["f 1 2 3", "f 1 2 3 ", "f 1 2 3 #", "v 1 2 3", "vn 0 0 1", "s off", "o", "g #7"] {
    expect read_whole("{lines}{last}") is none and read_in_pieces("{lines}{last}", size) is none
  }
}
