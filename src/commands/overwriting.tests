// Which files an output may replace. test/same_file.sh and test/overwrite.sh add the links, streams
// and devices of a real machine.
import file_details
import server/scenarios { main_host, read_file_bytes, run_command, write_file }
import ../archive
import ../main { expect_refused, refusal_of, square, with_tool }
import ../samples
import ./models { flask, square_mesh, with_flask }

test "the output can't be the input" with scenarios {
  command = each("pack in.obj ./in.obj", "unpack old old")
  with_tool(() => expect_refused(command, 2, "the output would overwrite the input"))
}

test "a slip such as `pack *.obj` or `unpack *.fpak` destroys nothing" with scenarios {
  with_flask(() => {
    expect run_command("pack in.obj a.fpak").exit_code == 0
    expect_refused(
      "pack in.obj flask.obj",
      2,
      "won't overwrite flask.obj, which isn't a packed model",
    )
    expect_refused(
      "unpack a.fpak flask.fpak",
      2,
      "won't overwrite flask.fpak, which is a packed model",
    )
  })
}

// Each kind of file that an output may already be, and whether `pack` and `unpack` may replace it.
fn old_outputs() -> List<(List<u8>, Bool, Bool)> {
  binary_stl = samples.stl_file(square_mesh())
  [
    ([], true, true),
    (archive.pack(square_mesh()).bytes, true, false),
    (concat(["FPAK"]), true, false),
    (concat(["FPAK, and then damage\n".repeat(9)]), true, false),
    (concat([flask]), false, true),
    (concat(["solid FPAK\nendsolid FPAK\n"]), false, true),
    (copy binary_stl, false, true),
    (concat(["FPAK", binary_stl[4..]]), false, false),  // A model whose comment begins that way.
    (concat(["FPA"]), false, true),
    (concat(["fpak"]), false, true),
    (concat(["\nFPAK"]), false, true),
  ]
}

test "what an output holds decides whether it's replaced, whatever it's called" with scenarios {
  (held, by_pack, by_unpack) = old_outputs()[each(0..old_outputs().size)]
  (command, is_allowed) = each(("pack in.obj", by_pack), ("unpack packed", by_unpack))
  with_tool(() => {
    expect run_command("pack in.obj packed").exit_code == 0
    main_host().run_function(() => file_details.make_symlink("out", "link"))
    for (output, file) in [
      ("a.fpak", "a.fpak"),
      ("a.obj", "a.obj"),
      ("a.stl", "a.stl"),
      ("link", "out"),
    ] {
      write_file(file, held)
      if is_allowed {
        expect run_command("{command} {output}").exit_code == 0
        expect run_command("{command} new.{output}").exit_code == 0
        expect read_file_bytes(file) == read_file_bytes("new.{output}")
      } else {
        expect refusal_of("{command} {output}", 2).contains("overwrite")
      }
    }
  })
}

test "an output that can be written but not read is left alone" with scenarios {
  (command, held) = each(("pack in.obj out", "FPAK"), ("unpack packed out", square))
  with_tool(() => {
    expect run_command("pack in.obj packed").exit_code == 0
    write_file("out", held)
    main_host().run_function(() => file_details.chmod("out", 0o200))
    expect refusal_of(command, 2).contains("overwrite")
  })
}

test "a file that's saved under the output's name while the input arrives is kept" with scenarios {
  (model, packed) = (concat([square]), archive.pack(square_mesh()).bytes)
  (command, input, saved) = each(("pack - out", model, model), ("unpack - out", packed, packed))
  with_tool(() => {
    process = scenarios.start_command(command)
    scenarios.wait(1s)
    write_file("out", saved)
    process.type_bytes(input)
    process.close_input()
    expect process.wait_for_exit(1m) == 2 and process.stderr().contains("overwrite")
    expect read_file_bytes("out") == saved
  })
}
