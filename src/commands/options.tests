// A bad command line is refused. The tests of bad axes are in axes.tests.
import server/scenarios
import ../main { expect_refused, refusal_of, with_tool }
import ./models { with_flask }

test "a value that's out of range, or a missing operand, is refused" with scenarios {
  with_tool(() => {
    expect refusal_of("pack --force-size 0 in.obj old.fpak", 2).contains("--force-size")
    expect refusal_of("pack in.obj", 2).contains("too few arguments")
  })
}

test "an option that's given twice is refused, and nothing is written" with scenarios {
  (command, option) = each(
    ("unpack --part glass --part cap flask.fpak -", "--part"),
    ("unpack --part cap flask.fpak old --part=cap", "--part"),
    ("unpack --group '' --group '' flask.fpak old", "--group"),
    ("unpack --material brass --part cap --material brass flask.fpak old", "--material"),
    ("unpack --axes bad --axes x,y,z flask.fpak old", "--axes"),
    ("unpack --max-triangles 1 --max-triangles 9 flask.fpak old", "--max-triangles"),
    ("report --max-triangles 9 --max-triangles 9 flask.fpak", "--max-triangles"),
    ("parts --max-triangles 9 --max-triangles 9 flask.fpak", "--max-triangles"),
    ("pack --force-size 4 --force-size 4 flask.obj old.fpak", "--force-size"),
  )

  with_flask(() => {
    expect_refused(command, 2, "{option} was given twice (see --help)")
  })
}
