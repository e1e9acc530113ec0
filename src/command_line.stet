// The commands and their options. The comments on these types are the text of `--help`.
import cli
import system
import ./formulas
import ./geometry { Symmetry }
import ./search
import ./selection { Filter }

// Compresses a triangle model without loss, storing each repeated patch once.
data Options { command: Command }

pub type Command =
  | pack(model: cli.FileOrDash, packed: cli.FileOrDash, Packing)  // compress an OBJ or STL file
  // restore it, as STL if MODEL ends in .stl, or else as OBJ
  | unpack(packed: cli.FileOrDash, model: cli.FileOrDash, Reading, Restoring)
  | report(packed: cli.FileOrDash, Reading)  // list the repeats that were found
  | parts(packed: cli.FileOrDash, Reading)   // list the parts, groups and materials

pub data Packing {
  // copy any match of N or more triangles, even if that saves no room
  forced_size: search.ForcedSize = search.max_forced_size,
}

pub data Reading {
  // refuse a file of more than N triangles; by default, 2^24 or 1,024 for each byte of the file
  limit: Size?,
}

pub data Restoring {
  part: cli.AnyText?,      // write only the triangles of this part
  group: cli.AnyText?,     // write only those of this group
  material: cli.AnyText?,  // write only those of this material
  axes: cli.AnyText?,      // write each point (x, y, z) in these axes, such as x,-z,y
}

Options is cli.Cli { command as "COMMAND" }
Packing is cli.Cli { forced_size as "--force-size N" }
Reading is cli.Cli { limit as "--max-triangles N" }

Restoring is cli.Cli {
  part as "--part NAME",
  group as "--group NAME",
  material as "--material NAME",
  axes as "--axes A,B,C"
}

pub fn read() -> Command fails cli.Error {
  options = cli.read<Options>("facetpack", reject_repeats: true) catch refusal {
    // Blanks, as in `--axes x, y, z`, make a wrong count of operands, but the axes are to blame.
    if refusal.reason is :too_few | :too_many and word_after("--axes") is some(typed) {
      _ = parse_axes(typed, needs: "three terms after it, with no blanks")
    }

    fail refusal
  }

  options.command
}

fn word_after(option: Str) -> Text? {
  words = Env.args()
  at = try words.find_where(word => word == option)
  "{try words.get(at + 1)}"
}

pub fn Restoring.filter(self) -> Filter {
  Filter { part: as_typed(@part), group: as_typed(@group), material: as_typed(@material) }
}

fn as_typed(name: cli.AnyText?) -> List<u8>? { system.raw_name_bytes((try name).text()) }

// cli can't parse the axes itself, since only an AnyText may begin with a minus, as -y,x,z does.
pub fn Restoring.symmetry(self) -> Symmetry fails cli.Error {
  typed = @axes else return geometry.unturned
  parse_axes(typed.text(), needs: "x, y and z once each, with or without a minus, and no blanks")
}

fn parse_axes(typed: Str, needs: LogLine) -> Symmetry fails cli.Error {
  formulas.parse(typed) else fail cli.invalid("facetpack", "--axes needs {needs}, as in x,-z,y")
}
