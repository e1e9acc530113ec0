import ./geometry { Triangle }
import ./samples { placed }

fn report_on(triangles: [Triangle]) -> Text {
  var text = List<u8>()
  write(
    archive.unpack(archive.pack(samples.mesh_of(triangles)).bytes),
    1234,
    piece => text.extend(piece),
  )
  text.utf8_lossy()
}

test "each repeat is listed with its copies, and the one that makes most comes first" {
  small = samples.sheet(1, 1, (x, y) => 7 * x + 20 * x * y)
  large = samples.sheet(2, 2, (x, y) => -1000 - x * x * 3 - y * y * y * 11 - x * x * y)
  triangles = [
    small,
    placed(small, Placement { symmetry: 0, offset: [500, -30, 0] }),
    large,
    placed(large, Placement { symmetry: 25, offset: [900, 0, 0] }),
    placed(large, Placement { symmetry: 1, offset: [2000, 0, 1] }),
    placed(large, Placement { symmetry: 4, offset: [3000, 0, 0], is_inside_out: true }),
  ].flatten()

  expect report_on(triangles).lines() == [
    "36 triangles in 1,234 bytes: 10 stored, and 26 copied by 2 repeats",
    "",
    "Repeat 1: 3 copies of the 8 triangles between (0, 0, -1108) and (200, 200, -1000)",
    "  mirrored to (-x + 2000, y, z + 1)",
    "  turned to (-y + 900, x, z)",
    "  mirrored to (x + 3000, y, -z), inside out",
    "",
    "Repeat 2: 1 copy of the 2 triangles between (0, 0, 0) and (100, 100, 27)",
    "  moved to (x + 500, y - 30, z)",
  ]
}

test "a model with no repeats has only the summary" {
  expect report_on(samples.ornament(1, 2))
    == "8 triangles in 1,234 bytes: 8 stored, and 0 copied by 0 repeats\n"
}
