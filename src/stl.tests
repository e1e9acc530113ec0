import ./plain/stl as plain_stl
import ./samples { Near }

fn written(triangles: [Triangle]) -> List<u8> { samples.stl_file(samples.mesh_of(triangles)) }

fn triangles_in(file: [u8]) -> List<Triangle> { samples.triangles_of(read(file).model) }

fn refusal(file: [u8]) -> Text {
  _ = read(file) catch e { return e.message }
  "accepted"
}

const facet: Triangle = [[0, 0, 0], [4, 0, 0], [0, -3, 0]]
const facet_text = "facet normal 0 0 0\nouter loop\nvertex 0 0 0\nvertex 4.0e+00 0 0\nvertex 0 -3 0\nendloop\nendfacet\n"

test "a binary file, worked by hand" {
  var expected = concat(["facetpack".pad_end(80), [1, 0, 0, 0]])
  for value in [0.0, 0.0, -1.0, 0.0, 0.0, 0.0, 4.0, 0.0, 0.0, 0.0, -3.0, 0.0] {
    expected.put_le32(F32(value).bits())
  }

  expected.put_le16(0)
  expect written([facet]) == expected and triangles_in(expected) == [facet]
}

test "text files, with one solid or several" {
  expect triangles_in("solid a b\n{facet_text}endsolid\n") == [facet]
  expect triangles_in("SOLID\n{facet_text.upper_ascii()}ENDSOLID\nsolid\n{facet_text}endsolid")
    == [facet, facet]
}

test "solids are counted as the plain reader counts them" (facet_counts: List<Near>) {
  file = facet_counts.map(count => "solid\n{facet_text.repeat(count.abs())}endsolid\n").join("")
  expect read(file).has_merged_solids == (plain_stl.read(file).solid_count > 1)
}

test "what's written reads back" (far: List<Triangle>, near: List<[Near; 3]>) {
  for triangles in [far, samples.crowded(near)] {
    expect is_stl(written(triangles)) and triangles_in(written(triangles)) == triangles
  }
}

test "a coordinate that a float would round is written as text" {
  expect is_binary(written([[[0, 0, 0], [1, 0, 0], [0, 16_777_216, 0]]]))
  expect written([[[0, 0, 0], [1, 0, 0], [0, 16_777_217, 0]]]).contains("vertex 0 16777217 0")
}

test "the kinds of file are told apart" {
  var binary = written([facet])
  binary[..6].copy_from("solid ")
  expect triangles_in(binary) == [facet]
  expect not is_stl("v 0 0 0\n") and not is_stl("")
}

test "a file that's cut short is refused" {
  binary = written([facet, facet])
  for size in 82..binary.size { expect read(binary[..size]) fails Malformed { .. } }
  expect refusal("solid\n{facet_text}") == "the file ends before endsolid"
}

test "anything that can't be kept exactly is refused" {
  for (value, problem) in [
    (0.5, "isn't a whole number"),
    (1e30, "has more than 18 digits"),
    (F64.nan(), "isn't a number"),
  ] {
    var binary = written([facet, facet])
    binary.store_le32(84 + 50 + 16, F32(value).bits())
    expect refusal(binary) == "triangle 2: a coordinate {problem}"
  }

  expect refusal("solid\n{facet_text.replace("4.0", "4.5")}")
    == "line 5: a coordinate isn't a whole number"
  expect refusal("solid\n{facet_text.replace("endloop", "vertex 1 1 1")}")
    == "line 7: expected endloop"
}

test "a facet that shares a line with anything else is refused" {
  on_one_line = facet_text.replace("\n", " ")
  problem = "each vertex or face needs a line of its own"
  expect refusal("solid x {on_one_line}\nendsolid x\n") == "line 1: {problem}"
  expect refusal("solid\n{facet_text.trim()} {on_one_line}\nendsolid\n") == "line 8: {problem}"
  expect refusal("solid\nendsolid x solid y {on_one_line.upper_ascii()}endsolid y\n")
    == "line 2: {problem}"
}

test "a name may have any keyword, and a normal needn't be a number" {
  name = each("facet", "vertex", "cut facet vertex 2", "vertex 1 2 x", "vertex 2 50ml 2026")
  text = facet_text.replace("normal 0 0 0", each("normal nan -nan(ind) 1.#QNAN", ""))
  expect triangles_in("solid {name}\n{text}endsolid {name}\n") == [facet]
}

test "whichever lines run together, every facet is read or the file is refused" {
  lines = "solid a\n{facet_text}{facet_text}endsolid a\nsolid b\n{facet_text}endsolid b".lines()
  (first, end) = (each(0..lines.size), each(0..lines.size))
  var file = ""
  for i, line in lines {
    file.add("{line}{if first <= i < end { " " } else { "\n" }}")
  }

  expect (triangles_in(file) catch _ { return }) == [facet, facet, facet]
}
