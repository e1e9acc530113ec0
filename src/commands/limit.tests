// The limit on a packed file's triangles, and `--max-triangles`.
import crc
import server/scenarios { CommandResult, run_command }
import ../codes
import ../main { expect_refused, refusal_of, square, with_tool }
import ../mesh
import ../range_coder
import ./models { with_bottle }

test "a file with too many triangles is refused, unless the user allows them" with scenarios {
  with_tool(() => {
    expect run_command("pack in.obj packed").exit_code == 0
    too_large =
      "packed: it holds more triangles than the limit of 1, which --max-triangles can raise"
    expect_refused("unpack --max-triangles 1 packed old", 1, too_large)
    expect_refused("report --max-triangles 1 packed", 1, too_large)
    expect_refused("parts --max-triangles 1 packed", 1, too_large)
    expect run_command("unpack --max-triangles 2 packed -") == CommandResult { stdout: square }
  })
}

test "a tiny file can't ask for a billion triangles" with scenarios {
  var encoder = range_coder.Encoder.new(), count_code = codes.NumberCode.new()
  count_code.put(edit encoder, mesh.max_faces)
  var file = concat(["FPAK", [1], encoder.finish()])
  file.put_le32(crc.crc32(0, file))
  with_tool(() => {
    command = each("unpack - old", "report -", "parts -")
    expect refusal_of(command, 1, input: file).contains("the limit of 16,777,216,")
  })
}

test "the limit counts the whole model, and not just the part" with scenarios {
  with_bottle(() => {
    expect refusal_of("unpack --part glass --max-triangles 7 bottle.fpak -", 1).contains("limit")
    expect run_command("unpack --part glass --max-triangles 8 bottle.fpak -").exit_code == 0
  })
}
