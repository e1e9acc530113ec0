import ./geometry { Triangle }
import ./point_list { Points }
import ./samples { change }

fn written(model: Mesh) -> List<u8> { samples.obj_file(model) }

const corners = "v 0 0 0\nv 5 0 0\nv 0 -7 1\n"

const one_triangle = Mesh {
  points: Points.of([[0, 0, 0], [5, 0, 0], [0, -7, 1]]),
  faces: [[0, 1, 2]],
}

test "a plain file" {
  expect read("{corners}f 1 2 3\n") == Contents { model: one_triangle }
  expect written(one_triangle) == "{corners}f 1 2 3\n"
  expect read("") == Contents {}
}

test "what exporters write" {
  end = each("\n", "\r\n", "\r")
  lines = [
    "\u{feff}# a comment",
    "mtllib glass.mtl",
    "o bottle",
    "v 0.000000 -0.000000 0",
    "",
    "  v\t5.0 0 0 0.5 0.5 0.5",
    "v 0 -7e0 1 # the tip",
    "vn 0 0 1",
    "s off",
    "f 1//1 -2/1/1 -1",
  ]

  expect read(lines.join(end) + end) == Contents {
    model: one_triangle,
    labels: labels.Labels { changes: [change(:part, "bottle", 0)], libraries: ["glass.mtl".bytes] },
    has_extras: true,
  }
}

test "a line that only turns smoothing off isn't an extra" {
  line = each("s off", "s 0", " s\t off ", "s 0# flat")
  expect read("{corners}{line}\r\nf 1 2 3\n") == Contents { model: one_triangle }
  expect read("s 1\n{line}\n").has_extras
}

test "any other line like it is an extra" {
  line = each("s", "s 1", "s on", "s OFF", "s 00", "s off 1", "s # off", "mg off")
  expect read("{line}\n").has_extras
}

test "what's written reads back" (triangles: List<Triangle>) {
  model = samples.mesh_of(triangles)
  expect read(written(model)) == Contents { model }
}

fn refusal(last_line: Str) -> Text {
  _ = read("{corners}{last_line}\n".replace("\n", "\r\n")) catch e { return e.message }
  "accepted"
}

test "anything that can't be kept exactly is refused, with its line" {
  expect refusal("v 1 2.5 3") == "line 4: a coordinate isn't a whole number"
  expect refusal("v 1 2") == "line 4: a vertex needs three coordinates"
  expect refusal(each("f 1 2", "f 1 2 3 1")) == "line 4: a face isn't a triangle"
  expect refusal(each("l 1 2", "hello")) == "line 4: expected a vertex or a triangle of an OBJ file"
}

test "a face has to refer to a vertex" {
  expect refusal("f 1 2 {each("0", "4", "-4", "x", "-9223372036854775808")}")
    == "line 4: a face refers to a vertex that isn't defined above it"
}

test "a vertex or a face that follows another statement on its line is refused" {
  first = each("v 1 2 3", "v 1 2 3 0.5", "vn 0 0 1", "vt 0 0", "g lid", "s off", "usemtl glass")
  expect refusal("{first} {each("f 1 2 3", "f -1/1 -2/1 -3/1", "v .0 +5 -6")}")
    == "line 4: each vertex or face needs a line of its own"
}

test "a name may have a v or an f, and a comment may have anything" {
  expect refusal(each("o bottle v 2", "g f 1 2 lid", "v 1 2 3 # f 1 2 3")) == "accepted"
}

test "a word that only begins like a number doesn't make a vertex or a face" {
  rest = each("v 2 50ml 2026", "f 1 2 3rd", "v - 1 2", "v 1.2.3 4 5", "v 1/2 3 4", "v 1 2 3e")
  expect refusal("o bottle {rest}") == "accepted"
}

test "a run-on vertex or face is refused however its numbers are written" {
  rest = each("v 1.5 2e-3 3.", "v 1e99 0 0", "f 1//1 2/2/2 +3/x", "f 1 2 3# lid", "v 1 2 3 lid")
  expect refusal("o bottle {rest}") == "line 4: each vertex or face needs a line of its own"
}

test "a name is the rest of its line, without the blanks at its ends" {
  kind = each(Kind.all)
  (rest, name) = each(
    ("", ""),
    (" \t", ""),
    ("\t inner  face \t", "inner  face"),
    (" Material #25", "Material #25"),
    (" # 7", "# 7"),
    ("#7", "#7"),
  )

  expect read("{corners}f 1 2 3\n {kind.keyword}{rest}\r\n")
    == Contents { model: one_triangle, labels: labels.Labels { changes: [change(kind, name, 1)] } }
}

test "a name needn't be UTF-8, and an mtllib line needn't have one" {
  name: Name = [0xa0, 'c', 0xe9, 0x85]
  expect read(concat(["mtllib\nmtllib ", name, "\n"])).labels.libraries == [name]
}

test "a name of over 1,024 bytes is refused" {
  line = "{each("o", "g", "usemtl", "mtllib")}  #{"x".repeat(1023)}"
  expect refusal("{line}  ") == "accepted"
  expect refusal("{line}x") == "line 4: a name has more than 1,024 bytes"
}

test "a # in a name doesn't hide a run-on vertex or face" {
  expect refusal("usemtl Material #25 {each("f 1 2 3", "v 1 2 3", "f 1 2 3#")}")
    == "line 4: each vertex or face needs a line of its own"
}
