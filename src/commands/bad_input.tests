// An input that's missing, malformed, damaged or left by a failed export is refused.
import server/scenarios { CommandResult, run_command, write_file }
import ../main { expect_refused, with_tool }
import ../pieces
import ../stl

test "a missing input is refused" with scenarios {
  command = each("parts missing", "pack missing old.fpak")
  with_tool(() => expect_refused(command, 2, "\"missing\": no such file or folder"))
}

test "a malformed model is refused, with its line" with scenarios {
  message = "a coordinate isn't a whole number"
  with_tool(() => {
    expect_refused("pack - old.fpak", 1, "standard input: line 1: {message}", input: "v 0 0.5 0")
    input = "v 0 0 0\nv 12.5 0 0\nv 0 1 0\nf 1 2 3\n"
    expect_refused("pack - old.fpak", 1, "standard input: line 2: {message}", input)
  })
}

test "an input that isn't a packed model is refused" with scenarios {
  with_tool(() => {
    expect_refused("unpack in.obj old", 1, "in.obj: it isn't a packed model")
    expect_refused("report old", 1, "old: it isn't a packed model")
    expect_refused("parts old", 1, "old: it isn't a packed model")
  })
}

test "a damaged file is refused" with scenarios {
  input = "FPAK\u{1}abcdefghijklmnop"
  with_tool(
    () => expect_refused("report -", 1, "standard input: it's damaged or incomplete", input)
  )
}

test "a failed export doesn't replace a packed model" with scenarios {
  triangle = "v 0 0 0\nv 1 0 0\nv 0 1 0\nf 1 2 3\n"
  export = each("", "# bottle\no glass\nv 0 0 0\nv 5 0 0\nv 0 5 0\n", "solid cap\nendsolid cap\n")
  with_tool(() => {
    expect run_command("pack - old.fpak", input: triangle).exit_code == 0
    expect_refused("pack - old.fpak", 1, "standard input: it has no triangles", input: export)
    expect run_command("unpack old.fpak -") == CommandResult { stdout: triangle }
  })
}

test "an input with no triangles is refused, whatever its format and however it's read"
    with scenarios {
  vertices = "v 1 2 3\n".repeat(pieces.piece_size / 4)
  texts = ["", "\n", "# bottle", "usemtl glass\nvn 0 0 1\n", "solid\nendsolid\n", vertices[..]]
  files = texts.map(text => copy text.bytes) + [List.filled(stl.header_size, u8(0))]
  file = files[each(0..files.size)]
  (input, name) = each(("-", "standard input"), ("export", "export"))
  with_tool(() => {
    write_file("export", file)
    for output in ["old.fpak", "new", "-"] {
      expect_refused("pack {input} {output}", 1, "{name}: it has no triangles", input: file)
    }
  })
}

test "an OBJ file that's cut short in its last face doesn't gain a false triangle" with scenarios {
  vertices = List.filled_by(12, n => "v {n + 1} {(n + 1) * (n + 1)} 0\n").join("")
  message = "standard input: its last line has no line ending, so it may be cut short. If it's whole, add a line ending"
  with_tool(() => {
    expect_refused("pack - old.fpak", 1, message, input: "{vertices}f 1 2 3\nf 10 11 1")
  })
}
