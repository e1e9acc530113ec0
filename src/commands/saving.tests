// The output is saved whole or not at all, whatever fails.
import server/scenarios { CommandResult, check_all_or_nothing, read_file, run_command, write_file }
import ../main { refusal_of, square, with_tool }
import ../pieces
import ../samples

test "an output that can't be written gives exit code 3" with scenarios {
  with_tool(() => {
    expect refusal_of("pack in.obj nowhere/packed", 3).contains("nowhere")
  })
}

test "whatever fails while packing, the output is the old file or the new one" with scenarios {
  with_tool(() => check_all_or_nothing("pack in.obj old.fpak"))
}

test "whatever fails while unpacking, the output is the old file or the new one" with scenarios {
  with_tool(() => {
    expect run_command("pack in.obj packed").exit_code == 0
    check_all_or_nothing("unpack packed old")
  })
}

// A sheet that unpacks to several pieces, in any format.
fn sheet_file(height: Int) -> List<u8> {
  samples.obj_file(samples.mesh_of(samples.sheet(65, 64, (_, _) => height)))
}

test "whatever fails while a model of several pieces is saved, it's the old file or the new"
    with scenarios {
  set_time_limit(120s)
  (height, output) = each((0, "old"), (0, "old.stl"), (0, "new"), ((1 << 24) + 1, "old.stl"))
  with_tool(() => {
    write_file("old.stl", "precious")
    expect run_command("pack - packed", input: sheet_file(height)).exit_code == 0
    check_all_or_nothing("unpack packed {output}")
  })
}

test "a model of several pieces is saved as it would be printed" with scenarios {
  with_tool(() => {
    expect run_command("pack - packed", input: sheet_file(0)).exit_code == 0
    expect run_command("unpack packed old") == CommandResult {}
    expect read_file("old") == run_command("unpack packed -").stdout
    expect read_file("old")?.lines().size == 66 * 65 + 2 * 65 * 64
  })
}

// A file that's read in three pieces, each of which has a triangle. Comments fill the rest.
fn spread_out_file() -> Text {
  filler = "#{" ".repeat(1022)}\n".repeat(pieces.piece_size / 1024)
  "{square}{filler}v 5 5 5\nf 1 2 5\n{filler}v 7 7 7\nf 3 4 -1\n"
}

test "whatever fails while a large file is read, the output is the old file or the new"
    with scenarios {
  set_time_limit(120s)
  with_tool(() => {
    write_file("in.obj", spread_out_file())
    check_all_or_nothing("pack in.obj old.fpak")
  })
}
