// Which repeats `pack` finds, and how `report` lists them.
import server/scenarios { CommandResult, run_command, write_file }
import ../geometry { Placement, Symmetry, Triangle }
import ../main { refusal_of, size_of, square, with_tool }
import ../samples
import ./models { with_gems }

test "the report lists a repeat that's as small as the user allows" with scenarios {
  with_tool(() => {
    expect run_command("pack --force-size 1 in.obj packed").exit_code == 0
    expect run_command("report packed").stdout.lines() == [
      "2 triangles in {size_of("packed")} bytes: 1 stored, and 1 copied by 1 repeat",
      "",
      "Repeat 1: 1 copy of the 1 triangle between (0, 0, 0) and (9, 9, 0)",
      "  mirrored to (y, x, z)",
    ]
  })
}

test "the report says how each copy is placed" with scenarios {
  stdout = """
    8 triangles in 65 bytes: 2 stored, and 6 copied by 1 repeat

    Repeat 1: 3 copies of the 2 triangles between (0, 0, 0) and (3, 5, 1)
      moved to (x + 20, y, z)
      mirrored to (-x + 50, y, z - 4)
      turned to (-y + 80, x, z)

    """

  with_gems(() => {
    expect run_command("report gems.fpak") == CommandResult { stdout }
  })
}

test "a single triangle of a text STL file is copied if the user asks, and comes back"
    with scenarios {
  cap = """
    solid cap
    facet normal 0 0 -1
    outer loop
    vertex 0 0 0
    vertex 9.0e+00 0 0
    vertex 9 9 0
    endloop
    endfacet
    facet normal 0 0 -1
    outer loop
    vertex 0 0 0
    vertex 9 9 0
    vertex 0 9.000 0
    endloop
    endfacet
    endsolid cap

    """

  with_tool(() => {
    write_file("cap.stl", cap)
    packing = run_command("pack --force-size 1 cap.stl cap.fpak")
    expect packing == CommandResult {
      stderr: "2 triangles in {size_of("cap.fpak")} bytes: 1 stored, and 1 copied by 1 repeat\n",
    }

    expect run_command("unpack cap.fpak -") == CommandResult { stdout: square }
  })
}

// Three strips of 12 triangles, which differ only in where they step.
fn stepped_strips() -> List<List<Triangle>> {
  [[0, 0, 0, 0, 0, 0, 1], [0, 0, 1, 1, 1, 1, 0], [0, 0, 1, 1, 1, 1, 1]].map(heights => {
    samples.sheet(6, 1, (x, _) => heights[x], spacing: 1)
  })
}

fn along_x(x: Int, symmetry: Symmetry = 0, is_inside_out: Bool = false) -> Placement {
  Placement { symmetry, offset: [x, 0, 0], is_inside_out }
}

// The placements are for each of the strips in turn.
fn strips_file(placements: [Placement]) -> List<u8> {
  strips = stepped_strips()
  placed = List.filled_by(placements.size, n => samples.placed(strips[n % 3], placements[n]))
  samples.obj_file(samples.mesh_of(placed.flatten()))
}

test "three like strips that are each placed twice are each stored once" with scenarios {
  with_tool(() => {
    write_file("strips.obj", strips_file(List.filled_by(6, n => along_x(20 * n))))
    packing = run_command("pack strips.obj packed")
    expect packing == CommandResult {
      stderr: "72 triangles in {size_of("packed")} bytes: 36 stored, and 36 copied by 3 repeats\n",
    }

    expect refusal_of("unpack --max-triangles 71 packed -", 1).contains("limit")
  })
}

test "three like strips that are also turned and mirrored are each stored once" with scenarios {
  moved = [0, 20, 60, 80, 40, 140].map(x => along_x(x))
  others = [along_x(120, 34), along_x(100, 17), along_x(160, 1, is_inside_out: true)]
  with_tool(() => {
    write_file("turned.obj", strips_file(moved + others))
    packing = run_command("pack turned.obj packed")
    expect packing == CommandResult {
      stderr: "108 triangles in {size_of("packed")} bytes: 36 stored, and 72 copied by 3 repeats\n",
    }
  })
}
