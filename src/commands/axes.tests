// `unpack --axes` writes a model in other axes.
import server/scenarios { CommandResult, read_file, read_file_bytes, run_command }
import ../main { expect_refused, refusal_of, with_tool }
import ./models { with_flask, with_gems }

test "the axes x,y,z change nothing" with scenarios {
  stdout = """
    mtllib shop.mtl
    v -6 47 0
    v 1 42 3
    v 4 50 1
    v 5 42 -2
    v 0 0 0
    v 0 0 7
    v 0 40 0
    v 9 0 0
    o cap
    usemtl brass
    f 1 2 3
    f 3 2 4
    o glass
    usemtl crystal
    f 5 6 7
    f 6 5 8
    f 8 5 7
    f 8 7 6

    """

  with_flask(() => {
    expect run_command("unpack flask.fpak -") == CommandResult { stdout }
    expect run_command("unpack --axes x,y,z flask.fpak -") == CommandResult { stdout }
    expect run_command("unpack flask.fpak without.stl").exit_code == 0
    expect run_command("unpack --axes x,y,z flask.fpak with.stl").exit_code == 0
    expect read_file_bytes("with.stl") == read_file_bytes("without.stl")
  })
}

test "a model is unpacked with z up" with scenarios {
  stdout = """
    mtllib shop.mtl
    v -6 0 47
    v 1 -3 42
    v 4 -1 50
    v 5 2 42
    v 0 0 0
    v 0 -7 0
    v 0 0 40
    v 9 0 0
    o cap
    usemtl brass
    f 1 2 3
    f 3 2 4
    o glass
    usemtl crystal
    f 5 6 7
    f 6 5 8
    f 8 5 7
    f 8 7 6

    """

  with_flask(() => {
    packed = read_file_bytes("flask.fpak")
    expect run_command("unpack --axes x,-z,y flask.fpak -") == CommandResult { stdout }
    expect read_file_bytes("flask.fpak") == packed
  })
}

test "one part is unpacked in axes that begin with a minus" with scenarios {
  stdout = """
    mtllib shop.mtl
    v -47 -6 0
    v -42 1 3
    v -50 4 1
    v -42 5 -2
    o cap
    usemtl brass
    f 1 2 3
    f 3 2 4

    """

  with_flask(() => {
    expect run_command("unpack --axes{each(" ", "=")}-y,x,z --part cap flask.fpak -")
      == CommandResult { stdout }
  })
}

test "a square that faced up still does, in axes that mirror it" with scenarios {
  with_tool(() => {
    expect run_command("pack in.obj packed").exit_code == 0
    expect run_command("unpack --axes -x,y,z packed -")
      == CommandResult { stdout: "v 0 0 0\nv -9 0 0\nv -9 9 0\nv 0 9 0\nf 1 3 2\nf 1 4 3\n" }
  })
}

test "the faces that are in no part are unpacked in axes that mirror them" with scenarios {
  with_gems(() => {
    expect run_command("unpack --part '' --axes x,z,y gems.fpak -")
      == CommandResult { stdout: "v 0 0 0\nv 3 0 0\nv 3 1 2\nv 0 0 5\nf 1 3 2\nf 1 4 3\n" }
  })
}

test "an STL file's normals are in the new axes too" with scenarios {
  input = "v 0 0 0\nv 16777217 0 0\nv 0 1 0\nf 1 2 3\n"
  written = """
    solid model
    facet normal 0.000000 -1.000000 0.000000
      outer loop
        vertex 0 0 0
        vertex 0 0 1
        vertex -16777217 0 0
      endloop
    endfacet
    endsolid model

    """

  with_tool(() => {
    expect run_command("pack - packed", input).exit_code == 0
    expect run_command("unpack --axes -x,-z,y packed out.stl") == CommandResult {}
    expect read_file("out.stl") == written
  })
}

test "the largest coordinates are exact in other axes" with scenarios {
  input = """
    v 999999999999999999 0 -2147483648
    v 1 2 3
    v -16777217 5 -999999999999999999
    f 1 2 3

    """

  stdout = """
    v 999999999999999999 16777217 5
    v 2147483648 -999999999999999999 0
    v -3 -1 2
    f 1 2 3

    """

  with_tool(() => {
    packing = run_command("pack - far.fpak", input)
    expect packing.exit_code == 0 and packing.stderr.starts_with("1 triangle")
    expect run_command("unpack --axes -z,-x,y far.fpak -") == CommandResult { stdout }
  })
}

test "bad axes are refused, as are any for another command, and nothing is written" with scenarios {
  command = each(
    "unpack --axes x,-x,z flask.fpak -",
    "unpack --axes x,y flask.fpak -",
    "unpack --axes 'x, y, z' flask.fpak old",
    "unpack --axes --x,y,z flask.fpak old",
    "unpack --axes '' flask.fpak old",
    "unpack --axes flask.fpak old",
    "unpack --axes x, y, z flask.fpak old",
    "unpack flask.fpak old --axes",
    "unpack --axes x,y missing old",
    "pack --axes x,y,z flask.obj old.fpak",
    "report --axes x,y,z flask.fpak",
    "parts --axes x,y,z flask.fpak",
  )

  with_flask(() => { expect refusal_of(command, 2).contains("--axes") })
}

test "the message says what's wrong with the axes, even if their blanks make extra operands"
    with scenarios {
  (axes, needs) = each(
    ("x,y", "x, y and z once each, with or without a minus, and no blanks"),
    ("x, y, z", "three terms after it, with no blanks"),
  )

  message = "--axes needs {needs}, as in x,-z,y (see --help)"
  with_flask(() => expect_refused("unpack --axes {axes} flask.fpak -", 2, message))
}

test "good axes aren't blamed for a missing operand" with scenarios {
  with_tool(() => {
    expect_refused(
      "unpack --axes x,-z,y packed",
      2,
      "too few arguments for PACKED MODEL: expected 2 (see --help)",
    )
  })
}
