// The models that the tests in this folder share.
import server/scenarios { CommandResult, run_command, write_file }
import ../main { size_of, square, with_tool }
import ../mesh
import ../obj
import ../pieces
import ../samples

pub fn square_mesh() -> mesh.Mesh { obj.read(square).model }

// The left gem is a mirrored copy of the right one, with other tags.
pub const bottle = """
  mtllib shop.mtl
  v 0 0 0
  v 9 0 0
  v 0 8 0
  v 0 0 7
  v 20 0 0
  v 23 0 0
  v 23 2 1
  v 20 5 0
  v -20 0 0
  v -23 0 0
  v -23 2 1
  v -20 5 0
  f 1 3 2
  o glass
  g wall
  usemtl Material #25
  f 1 2 4
  o right gem
  usemtl ruby
  f 5 6 7
  f 5 7 8
  o spare
  mtllib gems.mtl
  mtllib shop.mtl
  o left gem
  g
  f 9 11 10
  usemtl gold
  f 9 12 11
  o glass
  g wall
  usemtl Material #26
  f 2 3 4
  usemtl Material #25
  f 3 1 4

  """

pub fn with_bottle(scene: fn()) {
  with_tool(() => {
    write_file("bottle.obj", bottle)
    packing = run_command("pack bottle.obj bottle.fpak")
    expect packing == CommandResult {
      stderr: "8 triangles in {size_of("bottle.fpak")} bytes: 6 stored, and 2 copied by 1 repeat\n",
    }

    scene()
  })
}

pub const flask = """
  mtllib shop.mtl
  v 0 0 0
  v 9 0 0
  v 0 40 0
  v 0 0 7
  v 1 42 3
  v 5 42 -2
  v 4 50 1
  v -6 47 0
  o glass
  usemtl crystal
  f 1 3 2
  f 1 2 4
  f 2 3 4
  f 3 1 4
  o cap
  usemtl brass
  f 5 6 7
  f 5 7 8

  """

pub fn with_flask(scene: fn()) {
  with_tool(() => {
    write_file("flask.obj", flask)
    packing = run_command("pack flask.obj flask.fpak")
    expect packing.exit_code == 0 and packing.stderr.starts_with("6 triangles")
    scene()
  })
}

pub type InputFormat = obj | text_stl | binary_stl

// Its triangles are all at this height. A large file is read in pieces.
pub fn flat_file(format: InputFormat, is_large: Bool, height: Int) -> List<u8> {
  (side, z) = match format {
    :obj => (if is_large { 90 } else { 1 }, height)
    :text_stl => (if is_large { 32 } else { 1 }, (1 << 24) + 1 + 2 * height)
    :binary_stl => (if is_large { 52 } else { 1 }, height)
  }

  model = samples.mesh_of(samples.sheet(side, side, (_, _) => z))
  file = if format == :obj { samples.obj_file(model) } else { samples.stl_file(model) }
  expect (file.size > pieces.piece_size) == is_large
  file
}

// A gem in no part, and three copies of it that are each a part. It has a normal too.
pub const gems = """
  v 0 0 0
  v 3 0 0
  v 3 2 1
  v 0 5 0
  f 1 2 3
  f 1 3 4
  o moved
  v 2.0e1 0 0
  v 23.000 0 0
  v 23 2 1
  v 20 5 0
  vn 0 0 1
  f -4//1 -3//1 -2//1
  f -4//1 -2//1 -1//1
  o mirrored
  v 50 0 -4
  v 47 0 -4
  v 47 2 -3
  v 50 5 -4
  f 9 11 10
  f 9 12 11
  o turned
  v 80 0 0
  v 80 3 0
  v 78 3 1
  v 75 0 0
  f 13 14 15
  f 13 15 16

  """

pub fn with_gems(scene: fn()) {
  with_tool(() => {
    write_file("gems.obj", gems)
    expect run_command("pack gems.obj gems.fpak").exit_code == 0
    scene()
  })
}
