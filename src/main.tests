// These tests run the real main on a simulated machine.
import codec
import crc
import file_details
import server/scenarios {
  CommandResult, check_all_or_nothing, main_host, read_file, read_file_bytes, run_command,
  write_file,
}
import sim
import ./codes
import ./geometry { Placement, Symmetry, Triangle }
import ./mesh
import ./obj
import ./pieces
import ./range_coder
import ./samples
import ./stl

const square = "v 0 0 0\nv 9 0 0\nv 9 9 0\nv 0 9 0\nf 1 2 3\nf 1 3 4\n"
const old_packed = "FPAK, and precious"

fn with_tool(scene: fn()) {
  scenarios.run(
    main,
    autostart: false,
    files: [("in.obj", square), ("old", "precious"), ("old.fpak", old_packed)],
    scene,
  )
}

fn size_of(name: Str) -> Size {
  read_file_bytes(name)?.size else panic("{name} wasn't written")
}

// The command has to fail with just this message, and leave every file as it was.
fn expect_refused(command: Str, exit_code: Int, message: Str, input: [u8] = []) {
  expect refusal_of(command, exit_code, input) == "facetpack: {message}\n"
}

// The same, but it returns the message, for a test that only knows a part of it.
fn refusal_of(command: Str, exit_code: Int, input: [u8] = []) -> Text {
  before = all_files()
  run = run_command(command, input)
  expect run.exit_code == exit_code and run.stdout == ""
  expect all_files() == before
  run.stderr
}

fn all_files() -> Map<Text, List<u8>> { main_host().edit_disk(disk => disk.files) }

test "a model is packed and unpacked" with scenarios {
  with_tool(() => {
    packing = run_command("pack in.obj packed")
    expect packing == CommandResult {
      stderr: "2 triangles in {size_of("packed")} bytes: 2 stored, and 0 copied by 0 repeats\n",
    }

    expect run_command("unpack packed out.obj") == CommandResult {}
    expect read_file("out.obj") == square
  })
}

test "the report lists a repeat that's as small as the user allows" with scenarios {
  with_tool(() => {
    expect run_command("pack --force-size 1 in.obj packed").exit_code == 0
    expect run_command("report packed").stdout.lines() == [
      "2 triangles in {size_of("packed")} bytes: 1 stored, and 1 copied by 1 repeat",
      "",
      "Repeat 1: 1 copy of the 1 triangle between (0, 0, 0) and (9, 9, 0)",
      "  mirrored to (y, x, z)",
    ]
  })
}

test "a model packs to the same bytes by way of STL" with scenarios {
  with_tool(() => {
    for command in ["pack in.obj first", "unpack first out.STL", "pack out.STL second"] {
      expect run_command(command).exit_code == 0
    }

    expect size_of("out.STL") == 84 + 2 * 50
      and read_file_bytes("first") == read_file_bytes("second")
  })
}

test "a dash is standard input or output" with scenarios {
  with_tool(() => {
    expect run_command("pack - packed", input: square).exit_code == 0
    expect run_command("unpack packed -") == CommandResult { stdout: square }
  })
}

test "the user is told when an OBJ file has something that's dropped, and only then"
    with scenarios {
  with_tool(() => {
    for line in ["vn 0 0 1", "vt 0 0", "s 1", "v 0 0 0 1 1 1"] {
      expect warnings_for("{square}{line}\n", triangles: 2) == [extras_warning]
    }

    tagged = "mtllib shop.mtl\no cap\ng top\nusemtl glass\n{square}o spare\n"
    expect warnings_for(tagged, triangles: 2).is_empty()
    expect warnings_for("s off\n{square}s 0\n", triangles: 2).is_empty()
  })
}

test "a malformed model is refused, with its line" with scenarios {
  message = "a coordinate isn't a whole number"
  with_tool(() => {
    expect_refused("pack - old.fpak", 1, "standard input: line 1: {message}", input: "v 0 0.5 0")
  })
}

test "an input that isn't a packed model is refused" with scenarios {
  with_tool(() => {
    expect_refused("unpack in.obj old", 1, "in.obj: it isn't a packed model")
    expect_refused("report old", 1, "old: it isn't a packed model")
    expect_refused("parts old", 1, "old: it isn't a packed model")
  })
}

test "a missing input is refused" with scenarios {
  command = each("parts missing", "pack missing old.fpak")
  with_tool(() => expect_refused(command, 2, "\"missing\": no such file or folder"))
}

test "a value that's out of range, or a missing operand, is refused" with scenarios {
  with_tool(() => {
    expect refusal_of("pack --force-size 0 in.obj old.fpak", 2).contains("--force-size")
    expect refusal_of("pack in.obj", 2).contains("too few arguments")
  })
}

test "the output can't be the input" with scenarios {
  command = each("pack in.obj ./in.obj", "unpack old old")
  with_tool(() => expect_refused(command, 2, "the output would overwrite the input"))
}

test "an output that can't be written gives exit code 3" with scenarios {
  with_tool(() => {
    expect refusal_of("pack in.obj nowhere/packed", 3).contains("nowhere")
  })
}

test "whatever fails while packing, the output is the old file or the new one" with scenarios {
  with_tool(() => check_all_or_nothing("pack in.obj old.fpak"))
}

test "whatever fails while unpacking, the output is the old file or the new one" with scenarios {
  with_tool(() => {
    expect run_command("pack in.obj packed").exit_code == 0
    check_all_or_nothing("unpack packed old")
  })
}

// A sheet that unpacks to several pieces, in any format.
fn sheet_file(height: Int) -> List<u8> {
  samples.obj_file(samples.mesh_of(samples.sheet(65, 64, (_, _) => height)))
}

test "whatever fails while a model of several pieces is saved, it's the old file or the new"
    with scenarios {
  set_time_limit(120s)
  (height, output) = each((0, "old"), (0, "old.stl"), (0, "new"), ((1 << 24) + 1, "old.stl"))
  with_tool(() => {
    write_file("old.stl", "precious")
    expect run_command("pack - packed", input: sheet_file(height)).exit_code == 0
    check_all_or_nothing("unpack packed {output}")
  })
}

test "a model of several pieces is saved as it would be printed" with scenarios {
  with_tool(() => {
    expect run_command("pack - packed", input: sheet_file(0)).exit_code == 0
    expect run_command("unpack packed old") == CommandResult {}
    expect read_file("old") == run_command("unpack packed -").stdout
    expect read_file("old")?.lines().size == 66 * 65 + 2 * 65 * 64
  })
}

// A file that's read in three pieces, each of which has a triangle. Comments fill the rest.
fn spread_out_file() -> Text {
  filler = "#{" ".repeat(1022)}\n".repeat(pieces.piece_size / 1024)
  "{square}{filler}v 5 5 5\nf 1 2 5\n{filler}v 7 7 7\nf 3 4 -1\n"
}

test "whatever fails while a large file is read, the output is the old file or the new"
    with scenarios {
  set_time_limit(120s)
  with_tool(() => {
    write_file("in.obj", spread_out_file())
    check_all_or_nothing("pack in.obj old.fpak")
  })
}

test "a file with too many triangles is refused, unless the user allows them" with scenarios {
  with_tool(() => {
    expect run_command("pack in.obj packed").exit_code == 0
    too_large =
      "packed: it holds more triangles than the limit of 1, which --max-triangles can raise"
    expect_refused("unpack --max-triangles 1 packed old", 1, too_large)
    expect_refused("report --max-triangles 1 packed", 1, too_large)
    expect_refused("parts --max-triangles 1 packed", 1, too_large)
    expect run_command("unpack --max-triangles 2 packed -") == CommandResult { stdout: square }
  })
}

test "a tiny file can't ask for a billion triangles" with scenarios {
  var encoder = range_coder.Encoder.new(), count_code = codes.NumberCode.new()
  count_code.put(edit encoder, mesh.max_faces)
  var file = concat(["FPAK", [1], encoder.finish()])
  file.put_le32(crc.crc32(0, file))
  with_tool(() => {
    command = each("unpack - old", "report -", "parts -")
    expect refusal_of(command, 1, input: file).contains("the limit of 16,777,216,")
  })
}

test "a failed export doesn't replace a packed model" with scenarios {
  triangle = "v 0 0 0\nv 1 0 0\nv 0 1 0\nf 1 2 3\n"
  export = each("", "# bottle\no glass\nv 0 0 0\nv 5 0 0\nv 0 5 0\n", "solid cap\nendsolid cap\n")
  with_tool(() => {
    expect run_command("pack - old.fpak", input: triangle).exit_code == 0
    expect_refused("pack - old.fpak", 1, "standard input: it has no triangles", input: export)
    expect run_command("unpack old.fpak -") == CommandResult { stdout: triangle }
  })
}

test "an input with no triangles is refused, whatever its format and however it's read"
    with scenarios {
  vertices = "v 1 2 3\n".repeat(pieces.piece_size / 4)
  texts = ["", "\n", "# bottle", "usemtl glass\nvn 0 0 1\n", "solid\nendsolid\n", vertices[..]]
  files = texts.map(text => copy text.bytes) + [List.filled(stl.header_size, u8(0))]
  file = files[each(0..files.size)]
  (input, name) = each(("-", "standard input"), ("export", "export"))
  with_tool(() => {
    write_file("export", file)
    for output in ["old.fpak", "new", "-"] {
      expect_refused("pack {input} {output}", 1, "{name}: it has no triangles", input: file)
    }
  })
}

test "an empty model that an earlier version packed still opens" with scenarios {
  file = codec.from_hex("4650414b010000000000000000c37c8048") else panic("it's valid hex")
  with_tool(() => {
    expect run_command("unpack - old", input: file) == CommandResult {} and read_file("old") == ""
    expect run_command("report -", input: file)
      == CommandResult { stdout: "0 triangles in 17 bytes: 0 stored, and 0 copied by 0 repeats\n" }
    expect run_command("parts -", input: file) == CommandResult {}
    expect_refused(
      "unpack --part '' - -",
      1,
      "standard input: it has no triangles with those tags",
      input: file,
    )
  })
}

// Three strips of 12 triangles, which differ only in where they step.
fn stepped_strips() -> List<List<Triangle>> {
  [[0, 0, 0, 0, 0, 0, 1], [0, 0, 1, 1, 1, 1, 0], [0, 0, 1, 1, 1, 1, 1]].map(heights => {
    samples.sheet(6, 1, (x, _) => heights[x], spacing: 1)
  })
}

fn along_x(x: Int, symmetry: Symmetry = 0, is_inside_out: Bool = false) -> Placement {
  Placement { symmetry, offset: [x, 0, 0], is_inside_out }
}

// The placements are for each of the strips in turn.
fn strips_file(placements: [Placement]) -> List<u8> {
  strips = stepped_strips()
  placed = List.filled_by(placements.size, n => samples.placed(strips[n % 3], placements[n]))
  samples.obj_file(samples.mesh_of(placed.flatten()))
}

test "three like strips that are each placed twice are each stored once" with scenarios {
  with_tool(() => {
    write_file("strips.obj", strips_file(List.filled_by(6, n => along_x(20 * n))))
    packing = run_command("pack strips.obj packed")
    expect packing == CommandResult {
      stderr: "72 triangles in {size_of("packed")} bytes: 36 stored, and 36 copied by 3 repeats\n",
    }

    expect refusal_of("unpack --max-triangles 71 packed -", 1).contains("limit")
  })
}

test "three like strips that are also turned and mirrored are each stored once" with scenarios {
  moved = [0, 20, 60, 80, 40, 140].map(x => along_x(x))
  others = [along_x(120, 34), along_x(100, 17), along_x(160, 1, is_inside_out: true)]
  with_tool(() => {
    write_file("turned.obj", strips_file(moved + others))
    packing = run_command("pack turned.obj packed")
    expect packing == CommandResult {
      stderr: "108 triangles in {size_of("packed")} bytes: 36 stored, and 72 copied by 3 repeats\n",
    }
  })
}

// The left gem is a mirrored copy of the right one, with other tags.
const bottle = """
  mtllib shop.mtl
  v 0 0 0
  v 9 0 0
  v 0 8 0
  v 0 0 7
  v 20 0 0
  v 23 0 0
  v 23 2 1
  v 20 5 0
  v -20 0 0
  v -23 0 0
  v -23 2 1
  v -20 5 0
  f 1 3 2
  o glass
  g wall
  usemtl Material #25
  f 1 2 4
  o right gem
  usemtl ruby
  f 5 6 7
  f 5 7 8
  o spare
  mtllib gems.mtl
  mtllib shop.mtl
  o left gem
  g
  f 9 11 10
  usemtl gold
  f 9 12 11
  o glass
  g wall
  usemtl Material #26
  f 2 3 4
  usemtl Material #25
  f 3 1 4

  """

fn with_bottle(scene: fn()) {
  with_tool(() => {
    write_file("bottle.obj", bottle)
    packing = run_command("pack bottle.obj bottle.fpak")
    expect packing == CommandResult {
      stderr: "8 triangles in {size_of("bottle.fpak")} bytes: 6 stored, and 2 copied by 1 repeat\n",
    }

    scene()
  })
}

test "each combination of tags is listed" with scenarios {
  stdout = """
    1 triangle: no tags
    2 triangles: part glass, group wall, material Material #25
    1 triangle: part glass, group wall, material Material #26
    1 triangle: part left gem, material gold
    1 triangle: part left gem, material ruby
    2 triangles: part right gem, group wall, material ruby

    """

  with_bottle(() => {
    expect run_command("parts bottle.fpak") == CommandResult { stdout }
  })
}

test "one triangle can be in several parts" with scenarios {
  input = "v 0 0 0\r\nv 1 0 0\r\nv 0 1 0\r\no  bottle v 2 50ml 2026 \r\nf 1 2 3\r\n"
    + "o Liquid\r\ng inner  face\r\nf 2 3 1\r\no\r\nf 1 3 2\r\n"
    + "g\r\no bottle v 2 50ml 2026\r\nf 3 1 2\r\n"
  stdout = """
    1 triangle: group inner  face
    1 triangle: part Liquid, group inner  face
    2 triangles: part bottle v 2 50ml 2026

    """

  with_tool(() => {
    packing = run_command("pack - twice.fpak", input)
    expect packing.exit_code == 0 and packing.stderr.starts_with("4 triangles")
    expect run_command("parts twice.fpak") == CommandResult { stdout }
  })
}

test "an OBJ file has its faces in order of their tags" with scenarios {
  stdout = """
    mtllib shop.mtl
    mtllib gems.mtl
    v -23 0 0
    v -20 0 0
    v -23 2 1
    v -20 5 0
    v 0 0 0
    v 0 0 7
    v 0 8 0
    v 9 0 0
    v 23 0 0
    v 20 0 0
    v 23 2 1
    v 20 5 0
    f 8 5 7
    o glass
    g wall
    usemtl Material #25
    f 5 6 7
    f 6 5 8
    usemtl Material #26
    f 8 7 6
    o left gem
    g
    usemtl gold
    f 3 2 4
    usemtl ruby
    f 1 2 3
    o right gem
    g wall
    usemtl ruby
    f 9 11 10
    f 11 12 10

    """

  with_bottle(() => {
    expect run_command("unpack bottle.fpak -") == CommandResult { stdout }
  })
}

const stl_warning = "facetpack: STL has no tags, so the parts, groups and materials are left out\n"

test "STL is written as if there were no tags, with a warning if there were" with scenarios {
  untagged = bottle.lines().filter(line => line[0] is 'v' | 'f' | 'm').join("\n") + "\n"
  with_bottle(() => {
    expect run_command("unpack bottle.fpak tagged.stl") == CommandResult { stderr: stl_warning }
    expect run_command("pack - packed", input: untagged).exit_code == 0
    expect run_command("unpack packed untagged.stl") == CommandResult {}
    expect read_file_bytes("tagged.stl") == read_file_bytes("untagged.stl")
  })
}

test "an STL file of one material gets that warning too" with scenarios {
  with_bottle(() => {
    expect run_command("unpack --material 'Material #25' bottle.fpak glass.stl")
      == CommandResult { stderr: stl_warning }
    expect size_of("glass.stl") == 84 + 2 * 50
  })
}

test "one part can be unpacked alone" with scenarios {
  stdout = """
    mtllib shop.mtl
    mtllib gems.mtl
    v 23 0 0
    v 20 0 0
    v 23 2 1
    v 20 5 0
    o right gem
    g wall
    usemtl ruby
    f 1 3 2
    f 3 4 2

    """

  with_bottle(() => {
    expect run_command("unpack --part 'right gem' --group wall bottle.fpak -")
      == CommandResult { stdout }
  })
}

test "an empty name matches an empty tag" with scenarios {
  stdout = "mtllib shop.mtl\nmtllib gems.mtl\nv 0 0 0\nv 0 8 0\nv 9 0 0\nf 3 1 2\n"
  with_bottle(() => {
    expect run_command("unpack --part '' bottle.fpak -") == CommandResult { stdout }
    expect run_command("unpack --part= bottle.fpak base.stl") == CommandResult {}
    expect size_of("base.stl") == 84 + 50
  })
}

test "nothing is written if no triangle has all of the names, whole" with scenarios {
  options = each(
    "--part glass --material ruby",
    "--part gem",
    "--part Glass",
    "--group glass",
    "--part spare",
  )
  with_bottle(() => {
    for output in ["-", "old", "new.stl"] {
      expect_refused(
        "unpack {options} bottle.fpak {output}",
        1,
        "bottle.fpak: it has no triangles with those tags",
      )
    }
  })
}

test "the limit counts the whole model, and not just the part" with scenarios {
  with_bottle(() => {
    expect refusal_of("unpack --part glass --max-triangles 7 bottle.fpak -", 1).contains("limit")
    expect run_command("unpack --part glass --max-triangles 8 bottle.fpak -").exit_code == 0
  })
}

const flask = """
  mtllib shop.mtl
  v 0 0 0
  v 9 0 0
  v 0 40 0
  v 0 0 7
  v 1 42 3
  v 5 42 -2
  v 4 50 1
  v -6 47 0
  o glass
  usemtl crystal
  f 1 3 2
  f 1 2 4
  f 2 3 4
  f 3 1 4
  o cap
  usemtl brass
  f 5 6 7
  f 5 7 8

  """

fn with_flask(scene: fn()) {
  with_tool(() => {
    write_file("flask.obj", flask)
    packing = run_command("pack flask.obj flask.fpak")
    expect packing.exit_code == 0 and packing.stderr.starts_with("6 triangles")
    scene()
  })
}

test "the axes x,y,z change nothing" with scenarios {
  stdout = """
    mtllib shop.mtl
    v -6 47 0
    v 1 42 3
    v 4 50 1
    v 5 42 -2
    v 0 0 0
    v 0 0 7
    v 0 40 0
    v 9 0 0
    o cap
    usemtl brass
    f 1 2 3
    f 3 2 4
    o glass
    usemtl crystal
    f 5 6 7
    f 6 5 8
    f 8 5 7
    f 8 7 6

    """

  with_flask(() => {
    expect run_command("unpack flask.fpak -") == CommandResult { stdout }
    expect run_command("unpack --axes x,y,z flask.fpak -") == CommandResult { stdout }
    expect run_command("unpack flask.fpak without.stl").exit_code == 0
    expect run_command("unpack --axes x,y,z flask.fpak with.stl").exit_code == 0
    expect read_file_bytes("with.stl") == read_file_bytes("without.stl")
  })
}

test "a model is unpacked with z up" with scenarios {
  stdout = """
    mtllib shop.mtl
    v -6 0 47
    v 1 -3 42
    v 4 -1 50
    v 5 2 42
    v 0 0 0
    v 0 -7 0
    v 0 0 40
    v 9 0 0
    o cap
    usemtl brass
    f 1 2 3
    f 3 2 4
    o glass
    usemtl crystal
    f 5 6 7
    f 6 5 8
    f 8 5 7
    f 8 7 6

    """

  with_flask(() => {
    packed = read_file_bytes("flask.fpak")
    expect run_command("unpack --axes x,-z,y flask.fpak -") == CommandResult { stdout }
    expect read_file_bytes("flask.fpak") == packed
  })
}

test "one part is unpacked in axes that begin with a minus" with scenarios {
  stdout = """
    mtllib shop.mtl
    v -47 -6 0
    v -42 1 3
    v -50 4 1
    v -42 5 -2
    o cap
    usemtl brass
    f 1 2 3
    f 3 2 4

    """

  with_flask(() => {
    expect run_command("unpack --axes{each(" ", "=")}-y,x,z --part cap flask.fpak -")
      == CommandResult { stdout }
  })
}

test "a square that faced up still does, in axes that mirror it" with scenarios {
  with_tool(() => {
    expect run_command("pack in.obj packed").exit_code == 0
    expect run_command("unpack --axes -x,y,z packed -")
      == CommandResult { stdout: "v 0 0 0\nv -9 0 0\nv -9 9 0\nv 0 9 0\nf 1 3 2\nf 1 4 3\n" }
  })
}

test "an STL file's normals are in the new axes too" with scenarios {
  input = "v 0 0 0\nv 16777217 0 0\nv 0 1 0\nf 1 2 3\n"
  written = """
    solid model
    facet normal 0.000000 -1.000000 0.000000
      outer loop
        vertex 0 0 0
        vertex 0 0 1
        vertex -16777217 0 0
      endloop
    endfacet
    endsolid model

    """

  with_tool(() => {
    expect run_command("pack - packed", input).exit_code == 0
    expect run_command("unpack --axes -x,-z,y packed out.stl") == CommandResult {}
    expect read_file("out.stl") == written
  })
}

test "the largest coordinates are exact in other axes" with scenarios {
  input = """
    v 999999999999999999 0 -2147483648
    v 1 2 3
    v -16777217 5 -999999999999999999
    f 1 2 3

    """

  stdout = """
    v 999999999999999999 16777217 5
    v 2147483648 -999999999999999999 0
    v -3 -1 2
    f 1 2 3

    """

  with_tool(() => {
    packing = run_command("pack - far.fpak", input)
    expect packing.exit_code == 0 and packing.stderr.starts_with("1 triangle")
    expect run_command("unpack --axes -z,-x,y far.fpak -") == CommandResult { stdout }
  })
}

test "bad axes are refused, as are any for another command, and nothing is written" with scenarios {
  command = each(
    "unpack --axes x,-x,z flask.fpak -",
    "unpack --axes x,y flask.fpak -",
    "unpack --axes 'x, y, z' flask.fpak old",
    "unpack --axes --x,y,z flask.fpak old",
    "unpack --axes '' flask.fpak old",
    "unpack --axes flask.fpak old",
    "unpack --axes x, y, z flask.fpak old",
    "unpack flask.fpak old --axes",
    "unpack --axes x,y missing old",
    "pack --axes x,y,z flask.obj old.fpak",
    "report --axes x,y,z flask.fpak",
    "parts --axes x,y,z flask.fpak",
  )

  with_flask(() => { expect refusal_of(command, 2).contains("--axes") })
}

test "good axes aren't blamed for a missing operand" with scenarios {
  with_tool(() => {
    expect_refused(
      "unpack --axes x,-z,y packed",
      2,
      "too few arguments for PACKED MODEL: expected 2 (see --help)",
    )
  })
}

test "a slip such as `pack *.obj` or `unpack *.fpak` destroys nothing" with scenarios {
  with_flask(() => {
    expect run_command("pack in.obj a.fpak").exit_code == 0
    expect_refused(
      "pack in.obj flask.obj",
      2,
      "won't overwrite flask.obj, which isn't a packed model",
    )
    expect_refused(
      "unpack a.fpak flask.fpak",
      2,
      "won't overwrite flask.fpak, which is a packed model",
    )
  })
}

fn square_mesh() -> mesh.Mesh { obj.read(square).model }

// Each kind of file that an output may already be, and whether `pack` and `unpack` may replace it.
fn old_outputs() -> List<(List<u8>, Bool, Bool)> {
  binary_stl = samples.stl_file(square_mesh())
  [
    ([], true, true),
    (archive.pack(square_mesh()).bytes, true, false),
    (concat(["FPAK"]), true, false),
    (concat(["FPAK, and then damage\n".repeat(9)]), true, false),
    (concat([flask]), false, true),
    (concat(["solid FPAK\nendsolid FPAK\n"]), false, true),
    (copy binary_stl, false, true),
    (concat(["FPAK", binary_stl[4..]]), false, false),  // A model whose comment begins that way.
    (concat(["FPA"]), false, true),
    (concat(["fpak"]), false, true),
    (concat(["\nFPAK"]), false, true),
  ]
}

test "what an output holds decides whether it's replaced, whatever it's called" with scenarios {
  (held, by_pack, by_unpack) = old_outputs()[each(0..old_outputs().size)]
  (command, is_allowed) = each(("pack in.obj", by_pack), ("unpack packed", by_unpack))
  with_tool(() => {
    expect run_command("pack in.obj packed").exit_code == 0
    main_host().run_function(() => file_details.make_symlink("out", "link"))
    for (output, file) in [
      ("a.fpak", "a.fpak"),
      ("a.obj", "a.obj"),
      ("a.stl", "a.stl"),
      ("link", "out"),
    ] {
      write_file(file, held)
      if is_allowed {
        expect run_command("{command} {output}").exit_code == 0
        expect run_command("{command} new.{output}").exit_code == 0
        expect read_file_bytes(file) == read_file_bytes("new.{output}")
      } else {
        expect refusal_of("{command} {output}", 2).contains("overwrite")
      }
    }
  })
}

test "an output that can be written but not read is left alone" with scenarios {
  (command, held) = each(("pack in.obj out", "FPAK"), ("unpack packed out", square))
  with_tool(() => {
    expect run_command("pack in.obj packed").exit_code == 0
    write_file("out", held)
    main_host().run_function(() => file_details.chmod("out", 0o200))
    expect refusal_of(command, 2).contains("overwrite")
  })
}

test "a file that's saved under the output's name while the input arrives is kept" with scenarios {
  (model, packed) = (concat([square]), archive.pack(square_mesh()).bytes)
  (command, input, saved) = each(("pack - out", model, model), ("unpack - out", packed, packed))
  with_tool(() => {
    process = scenarios.start_command(command)
    scenarios.wait(1s)
    write_file("out", saved)
    process.type_bytes(input)
    process.close_input()
    expect process.wait_for_exit(1m) == 2 and process.stderr().contains("overwrite")
    expect read_file_bytes("out") == saved
  })
}

type InputFormat = obj | text_stl | binary_stl

// Its triangles are all at this height. A large file is read in pieces.
fn flat_file(format: InputFormat, is_large: Bool, height: Int) -> List<u8> {
  (side, z) = match format {
    :obj => (if is_large { 90 } else { 1 }, height)
    :text_stl => (if is_large { 32 } else { 1 }, (1 << 24) + 1 + 2 * height)
    :binary_stl => (if is_large { 52 } else { 1 }, height)
  }

  model = samples.mesh_of(samples.sheet(side, side, (_, _) => z))
  file = if format == :obj { samples.obj_file(model) } else { samples.stl_file(model) }
  expect (file.size > pieces.piece_size) == is_large
  file
}

// Packs the file "in", and calls `meanwhile` before each of the run's file operations in turn.
// Returns what each run packed, or none if it was refused for a change.
fn packed_during(file: [u8], meanwhile: concurrent fn()) -> List<List<u8>?> {
  var outcomes = List<List<u8>?>()
  loop {
    write_file("in", file)
    write_file("old.fpak", old_packed)
    (run, was_reached) = sim.pause_at_file_operation(
      outcomes.size + 1,
      1m,
      () => run_command("pack in old.fpak"),
      _ => meanwhile(),
    )

    if was_reached is none { return outcomes }
    if run.exit_code == 0 {
      outcomes.push(read_file_bytes("old.fpak"))
    } else {
      expect run.exit_code == 2 and run.stderr.contains("changed")
      expect read_file("old.fpak") == old_packed
      outcomes.push(none)
    }
  }
}

fn packed_alone(file: [u8]) -> List<u8>? {
  expect run_command("pack - alone.fpak", input: file).exit_code == 0
  read_file_bytes("alone.fpak")
}

test "a model that's saved over is packed as it was or as it is, or refused if it was being read"
    with scenarios {
  set_time_limit(120s)
  (format, is_large) = (each(InputFormat.all), each(false, true))
  first = flat_file(format, is_large, 1)
  second = flat_file(format, each(false, true), 2)  // It's as long, longer or shorter.
  with_tool(() => {
    var outcomes = packed_during(first, () => write_file("in", second))
    outcomes.dedup()
    expect outcomes == [packed_alone(second), none, packed_alone(first)]
  })
}

test "a model that's replaced by a rename is packed whole, since its own file hasn't changed"
    with scenarios {
  set_time_limit(120s)
  is_large = each(false, true)
  (first, second) = (flat_file(:text_stl, is_large, 1), flat_file(:text_stl, is_large, 2))
  with_tool(() => {
    var outcomes = packed_during(first, () => main_host().run_function(() => io.save("in", second)))
    outcomes.dedup()
    expect outcomes == [packed_alone(second), packed_alone(first)]
  })
}

test "an OBJ file that's cut short in its last face doesn't gain a false triangle" with scenarios {
  vertices = List.filled_by(12, n => "v {n + 1} {(n + 1) * (n + 1)} 0\n").join("")
  message = "standard input: its last line has no line ending, so it may be cut short. If it's whole, add a line ending"
  with_tool(() => {
    expect_refused("pack - old.fpak", 1, message, input: "{vertices}f 1 2 3\nf 10 11 1")
  })
}

test "an option that's given twice is refused, and nothing is written" with scenarios {
  (command, option) = each(
    ("unpack --part glass --part cap flask.fpak -", "--part"),
    ("unpack --part cap flask.fpak old --part=cap", "--part"),
    ("unpack --group '' --group '' flask.fpak old", "--group"),
    ("unpack --material brass --part cap --material brass flask.fpak old", "--material"),
    ("unpack --axes bad --axes x,y,z flask.fpak old", "--axes"),
    ("unpack --max-triangles 1 --max-triangles 9 flask.fpak old", "--max-triangles"),
    ("report --max-triangles 9 --max-triangles 9 flask.fpak", "--max-triangles"),
    ("parts --max-triangles 9 --max-triangles 9 flask.fpak", "--max-triangles"),
    ("pack --force-size 4 --force-size 4 flask.obj old.fpak", "--force-size"),
  )

  with_flask(() => {
    expect_refused(command, 2, "{option} was given twice (see --help)")
  })
}

const solids_warning = "facetpack: the file's solids are merged, and their names aren't kept"
const extras_warning = "facetpack: only the triangles are kept, with their tags, and not colors, textures, smoothing or normals"

// Packs the file to old.fpak, both by name and from standard input. Returns the lines that come
// before the summary, which has to count this many triangles.
fn warnings_for(file: [u8], triangles: Size) -> List<Text> {
  write_file("in", file)
  piped = run_command("pack - old.fpak", input: file)
  run = run_command("pack in old.fpak")
  expect run.exit_code == 0 and run.stdout == "" and piped == run
  lines = run.stderr.lines()
  expect lines[lines.size - 1].starts_with("{triangles.with_commas()} triangles in ")
  lines[..lines.size - 1].map(line => "{line}")
}

fn solid(name: Str, facet_count: Size) -> Text {
  facet =
    "facet normal 0 0 -1\nouter loop\nvertex 0 0 0\nvertex 1 0 0\nvertex 0 1 0\nendloop\nendfacet\n"
  "solid {name}\n{facet.repeat(facet_count)}endsolid {name}\n"
}

test "the user is told that an STL file's solids are merged, or its color is dropped"
    with scenarios {
  with_tool(() => {
    expect warnings_for(solid("cap", 1) + solid("glass", 1), triangles: 2) == [solids_warning]
    expect warnings_for(concat(["COLOR=", samples.stl_file(square_mesh())[6..]]), triangles: 2)
      == [extras_warning]
  })
}

test "any text STL file of several solids gets one warning, and one of a single solid gets none"
    with scenarios {
  facet_counts = each([2], [0, 2], [2, 0], [1, 1, 1], [3000], [3000, 1])
  name = each("", "cap", "solid cap", "COLOR=")
  file = facet_counts.map(count => solid(name, count)).join("")
  with_tool(() => {
    expected: List<Text> = if facet_counts.size > 1 { [solids_warning] } else { [] }
    expect warnings_for(each(file, file.upper_ascii()), facet_counts.sum()) == expected
    expect read_file_bytes("old.fpak") == packed_alone(solid("", facet_counts.sum()))
  })
}

test "COLOR= anywhere in a binary STL file's comment gets one warning, whole or in pieces"
    with scenarios {
  plain = flat_file(:binary_stl, each(false, true), 1)
  (at, mark, is_color) = each(
    (0, "COLOR=", true),
    (31, "COLOR=", true),
    (74, "COLOR=", true),
    (0, "solid COLOR=\u{0} COLOR=", true),
    (0, "solid cap", false),
    (0, "color=", false),
    (75, "COLOR", false),
    (84, "COLOR=", false),  // This is in the first normal.
  )

  has_colored_facet = each(false, true)
  var file = copy plain
  file[at..at + mark.size].copy_from(mark)
  file[file.size - 1] = u8(Int(has_colored_facet))
  with_tool(() => {
    expected: List<Text> = if is_color or has_colored_facet { [extras_warning] } else { [] }
    expect warnings_for(file, (file.size - stl.header_size) / stl.record_size) == expected
    expect read_file_bytes("old.fpak") == packed_alone(plain)
  })
}
