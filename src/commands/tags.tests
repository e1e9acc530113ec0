// Parts, groups and materials are kept, listed and picked out.
import server/scenarios { CommandResult, run_command }
import ../main { expect_refused, size_of, with_tool }
import ./models { bottle, with_bottle }

test "each combination of tags is listed" with scenarios {
  stdout = """
    1 triangle: no tags
    2 triangles: part glass, group wall, material Material #25
    1 triangle: part glass, group wall, material Material #26
    1 triangle: part left gem, material gold
    1 triangle: part left gem, material ruby
    2 triangles: part right gem, group wall, material ruby

    """

  with_bottle(() => {
    expect run_command("parts bottle.fpak") == CommandResult { stdout }
  })
}

test "one triangle can be in several parts" with scenarios {
  input = "v 0 0 0\r\nv 1 0 0\r\nv 0 1 0\r\no  bottle v 2 50ml 2026 \r\nf 1 2 3\r\n"
    + "o Liquid\r\ng inner  face\r\nf 2 3 1\r\no\r\nf 1 3 2\r\n"
    + "g\r\no bottle v 2 50ml 2026\r\nf 3 1 2\r\n"
  stdout = """
    1 triangle: group inner  face
    1 triangle: part Liquid, group inner  face
    2 triangles: part bottle v 2 50ml 2026

    """

  with_tool(() => {
    packing = run_command("pack - twice.fpak", input)
    expect packing.exit_code == 0 and packing.stderr.starts_with("4 triangles")
    expect run_command("parts twice.fpak") == CommandResult { stdout }
  })
}

test "an OBJ file has its faces in order of their tags" with scenarios {
  stdout = """
    mtllib shop.mtl
    mtllib gems.mtl
    v -23 0 0
    v -20 0 0
    v -23 2 1
    v -20 5 0
    v 0 0 0
    v 0 0 7
    v 0 8 0
    v 9 0 0
    v 23 0 0
    v 20 0 0
    v 23 2 1
    v 20 5 0
    f 8 5 7
    o glass
    g wall
    usemtl Material #25
    f 5 6 7
    f 6 5 8
    usemtl Material #26
    f 8 7 6
    o left gem
    g
    usemtl gold
    f 3 2 4
    usemtl ruby
    f 1 2 3
    o right gem
    g wall
    usemtl ruby
    f 9 11 10
    f 11 12 10

    """

  with_bottle(() => {
    expect run_command("unpack bottle.fpak -") == CommandResult { stdout }
  })
}

test "one part can be unpacked alone" with scenarios {
  stdout = """
    mtllib shop.mtl
    mtllib gems.mtl
    v 23 0 0
    v 20 0 0
    v 23 2 1
    v 20 5 0
    o right gem
    g wall
    usemtl ruby
    f 1 3 2
    f 3 4 2

    """

  with_bottle(() => {
    expect run_command("unpack --part 'right gem' --group wall bottle.fpak -")
      == CommandResult { stdout }
  })
}

test "an empty name matches an empty tag" with scenarios {
  stdout = "mtllib shop.mtl\nmtllib gems.mtl\nv 0 0 0\nv 0 8 0\nv 9 0 0\nf 3 1 2\n"
  with_bottle(() => {
    expect run_command("unpack --part '' bottle.fpak -") == CommandResult { stdout }
    expect run_command("unpack --part= bottle.fpak base.stl") == CommandResult {}
    expect size_of("base.stl") == 84 + 50
  })
}

test "nothing is written if no triangle has all of the names, whole" with scenarios {
  options = each(
    "--part glass --material ruby",
    "--part gem",
    "--part Glass",
    "--group glass",
    "--part spare",
  )
  with_bottle(() => {
    for output in ["-", "old", "new.stl"] {
      expect_refused(
        "unpack {options} bottle.fpak {output}",
        1,
        "bottle.fpak: it has no triangles with those tags",
      )
    }
  })
}
