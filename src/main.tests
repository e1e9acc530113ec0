// These tests run the real main on a simulated machine. This file has the round trip, and the
// helpers for the tests in commands/, which has a file for each kind of rule.
import codec
import server/scenarios { CommandResult, main_host, read_file, read_file_bytes, run_command }

pub const square = "v 0 0 0\nv 9 0 0\nv 9 9 0\nv 0 9 0\nf 1 2 3\nf 1 3 4\n"
pub const old_packed = "FPAK, and precious"

pub fn with_tool(scene: fn()) {
  scenarios.run(
    main,
    autostart: false,
    files: [("in.obj", square), ("old", "precious"), ("old.fpak", old_packed)],
    scene,
  )
}

pub fn size_of(name: Str) -> Size {
  read_file_bytes(name)?.size else panic("{name} wasn't written")
}

// The command has to fail with just this message, and leave every file as it was.
pub fn expect_refused(command: Str, exit_code: Int, message: Str, input: [u8] = []) {
  expect refusal_of(command, exit_code, input) == "facetpack: {message}\n"
}

// The same, but it returns the message, for a test that only knows a part of it.
pub fn refusal_of(command: Str, exit_code: Int, input: [u8] = []) -> Text {
  before = all_files()
  run = run_command(command, input)
  expect run.exit_code == exit_code and run.stdout == ""
  expect all_files() == before
  run.stderr
}

fn all_files() -> Map<Text, List<u8>> { main_host().edit_disk(disk => disk.files) }

pub fn packed_alone(file: [u8]) -> List<u8>? {
  expect run_command("pack - alone.fpak", input: file).exit_code == 0
  read_file_bytes("alone.fpak")
}

test "a model is packed and unpacked" with scenarios {
  with_tool(() => {
    packing = run_command("pack in.obj packed")
    expect packing == CommandResult {
      stderr: "2 triangles in {size_of("packed")} bytes: 2 stored, and 0 copied by 0 repeats\n",
    }

    expect run_command("unpack packed out.obj") == CommandResult {}
    expect read_file("out.obj") == square
  })
}

test "a model packs to the same bytes by way of STL" with scenarios {
  with_tool(() => {
    for command in ["pack in.obj first", "unpack first out.STL", "pack out.STL second"] {
      expect run_command(command).exit_code == 0
    }

    expect size_of("out.STL") == 84 + 2 * 50
      and read_file_bytes("first") == read_file_bytes("second")
  })
}

test "a dash is standard input or output" with scenarios {
  with_tool(() => {
    expect run_command("pack - packed", input: square).exit_code == 0
    expect run_command("unpack packed -") == CommandResult { stdout: square }
  })
}

test "an empty model that an earlier version packed still opens" with scenarios {
  file = codec.from_hex("4650414b010000000000000000c37c8048") else panic("it's valid hex")
  with_tool(() => {
    expect run_command("unpack - old", input: file) == CommandResult {} and read_file("old") == ""
    expect run_command("report -", input: file)
      == CommandResult { stdout: "0 triangles in 17 bytes: 0 stored, and 0 copied by 0 repeats\n" }
    expect run_command("parts -", input: file) == CommandResult {}
    expect_refused(
      "unpack --part '' - -",
      1,
      "standard input: it has no triangles with those tags",
      input: file,
    )
  })
}
