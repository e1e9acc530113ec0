// The user is told when a command leaves something out, and only then.
import server/scenarios { CommandResult, read_file_bytes, run_command, write_file }
import ../main { packed_alone, size_of, square, with_tool }
import ../samples
import ../stl
import ./models { bottle, flat_file, gems, square_mesh, with_bottle }

const extras_warning = "facetpack: only the triangles are kept, with their tags, and not colors, textures, smoothing or normals"
const solids_warning = "facetpack: the file's solids are merged, and their names aren't kept"
const stl_warning = "facetpack: STL has no tags, so the parts, groups and materials are left out\n"

// Packs the file to old.fpak, both by name and from standard input. Returns the lines that come
// before the summary, which has to count this many triangles.
fn warnings_for(file: [u8], triangles: Size) -> List<Text> {
  write_file("in", file)
  piped = run_command("pack - old.fpak", input: file)
  run = run_command("pack in old.fpak")
  expect run.exit_code == 0 and run.stdout == "" and piped == run
  lines = run.stderr.lines()
  expect lines[lines.size - 1].starts_with("{triangles.with_commas()} triangles in ")
  lines[..lines.size - 1].map(line => "{line}")
}

test "the user is told when an OBJ file has something that's dropped, and only then"
    with scenarios {
  with_tool(() => {
    for line in ["vn 0 0 1", "vt 0 0", "s 1", "v 0 0 0 1 1 1"] {
      expect warnings_for("{square}{line}\n", triangles: 2) == [extras_warning]
    }

    expect warnings_for(gems, triangles: 8) == [extras_warning]

    tagged = "mtllib shop.mtl\no cap\ng top\nusemtl glass\n{square}o spare\n"
    expect warnings_for(tagged, triangles: 2).is_empty()
    expect warnings_for("s off\n{square}s 0\n", triangles: 2).is_empty()
  })
}

fn solid(name: Str, facet_count: Size) -> Text {
  facet =
    "facet normal 0 0 -1\nouter loop\nvertex 0 0 0\nvertex 1 0 0\nvertex 0 1 0\nendloop\nendfacet\n"
  "solid {name}\n{facet.repeat(facet_count)}endsolid {name}\n"
}

test "the user is told that an STL file's solids are merged, or its color is dropped"
    with scenarios {
  with_tool(() => {
    expect warnings_for(solid("cap", 1) + solid("glass", 1), triangles: 2) == [solids_warning]
    expect warnings_for(concat(["COLOR=", samples.stl_file(square_mesh())[6..]]), triangles: 2)
      == [extras_warning]
  })
}

test "any text STL file of several solids gets one warning, and one of a single solid gets none"
    with scenarios {
  facet_counts = each([2], [0, 2], [2, 0], [1, 1, 1], [3000], [3000, 1])
  name = each("", "cap", "solid cap", "COLOR=")
  file = facet_counts.map(count => solid(name, count)).join("")
  with_tool(() => {
    expected: List<Text> = if facet_counts.size > 1 { [solids_warning] } else { [] }
    expect warnings_for(each(file, file.upper_ascii()), facet_counts.sum()) == expected
    expect read_file_bytes("old.fpak") == packed_alone(solid("", facet_counts.sum()))
  })
}

test "COLOR= anywhere in a binary STL file's comment gets one warning, whole or in pieces"
    with scenarios {
  plain = flat_file(:binary_stl, each(false, true), 1)
  (at, mark, is_color) = each(
    (0, "COLOR=", true),
    (31, "COLOR=", true),
    (74, "COLOR=", true),
    (0, "solid COLOR=\u{0} COLOR=", true),
    (0, "solid cap", false),
    (0, "color=", false),
    (75, "COLOR", false),
    (84, "COLOR=", false),  // This is in the first normal.
  )

  has_colored_facet = each(false, true)
  var file = copy plain
  file[at..at + mark.size].copy_from(mark)
  file[file.size - 1] = u8(Int(has_colored_facet))
  with_tool(() => {
    expected: List<Text> = if is_color or has_colored_facet { [extras_warning] } else { [] }
    expect warnings_for(file, (file.size - stl.header_size) / stl.record_size) == expected
    expect read_file_bytes("old.fpak") == packed_alone(plain)
  })
}

test "STL is written as if there were no tags, with a warning if there were" with scenarios {
  untagged = bottle.lines().filter(line => line[0] is 'v' | 'f' | 'm').join("\n") + "\n"
  with_bottle(() => {
    expect run_command("unpack bottle.fpak tagged.stl") == CommandResult { stderr: stl_warning }
    expect run_command("pack - packed", input: untagged).exit_code == 0
    expect run_command("unpack packed untagged.stl") == CommandResult {}
    expect read_file_bytes("tagged.stl") == read_file_bytes("untagged.stl")
  })
}

test "an STL file of one material gets that warning too" with scenarios {
  with_bottle(() => {
    expect run_command("unpack --material 'Material #25' bottle.fpak glass.stl")
      == CommandResult { stderr: stl_warning }
    expect size_of("glass.stl") == 84 + 2 * 50
  })
}
