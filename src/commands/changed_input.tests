// A model that changes while `pack` reads it is refused, and never blended.
import io
import sim
import server/scenarios { main_host, read_file, read_file_bytes, run_command, write_file }
import ../main { old_packed, packed_alone, with_tool }
import ./models { InputFormat, flat_file }

// Packs the file "in", and calls `meanwhile` before each of the run's file operations in turn.
// Returns what each run packed, or none if it was refused for a change.
fn packed_during(file: [u8], meanwhile: concurrent fn()) -> List<List<u8>?> {
  var outcomes = List<List<u8>?>()
  loop {
    write_file("in", file)
    write_file("old.fpak", old_packed)
    (run, was_reached) = sim.pause_at_file_operation(
      outcomes.size + 1,
      1m,
      () => run_command("pack in old.fpak"),
      _ => meanwhile(),
    )

    if was_reached is none { return outcomes }
    if run.exit_code == 0 {
      outcomes.push(read_file_bytes("old.fpak"))
    } else {
      expect run.exit_code == 2 and run.stderr.contains("changed")
      expect read_file("old.fpak") == old_packed
      outcomes.push(none)
    }
  }
}

test "a model that's saved over is packed as it was or as it is, or refused if it was being read"
    with scenarios {
  set_time_limit(120s)
  (format, is_large) = (each(InputFormat.all), each(false, true))
  first = flat_file(format, is_large, 1)
  second = flat_file(format, each(false, true), 2)  // It's as long, longer or shorter.
  with_tool(() => {
    var outcomes = packed_during(first, () => write_file("in", second))
    outcomes.dedup()
    expect outcomes == [packed_alone(second), none, packed_alone(first)]
  })
}

test "a model that's replaced by a rename is packed whole, since its own file hasn't changed"
    with scenarios {
  set_time_limit(120s)
  is_large = each(false, true)
  (first, second) = (flat_file(:text_stl, is_large, 1), flat_file(:text_stl, is_large, 2))
  with_tool(() => {
    var outcomes = packed_during(first, () => main_host().run_function(() => io.save("in", second)))
    outcomes.dedup()
    expect outcomes == [packed_alone(second), packed_alone(first)]
  })
}
