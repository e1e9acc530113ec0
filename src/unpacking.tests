import ./archive
import ./geometry { Triangle }
import ./samples

// Noise of 59 bits takes so much room that the stored faces go through several stages.
fn noisy_sheet() -> List<Triangle> {
  samples.sheet(100, 100, (x, y) => samples.noise(1, x, y, bits: 59))
}

fn body_for(triangles: [Triangle]) -> List<u8> {
  file = archive.pack(samples.mesh_of(triangles)).bytes
  file[5..file.size - 4].list()
}

test "a body unpacks the same if any of its start came early, unless that differs" {
  (triangles, cuts) = each(
    (samples.ornament(1, 12), [1, 300, 400]),
    (noisy_sheet(), [first_stage_end - 1, first_stage_end, first_stage_end + 2 * stage_size + 1]),
  )
  body = body_for(triangles)
  var early = Unpacking.new()
  for end in cuts {
    early.add(body[early.early.size..end])
    early.read_early()
    expect (early.progress?.begun is not none) == (end >= first_stage_end)
  }

  var changed = copy body
  changed[0] ^= 1
  expect (copy early).finish(changed, :untagged) is none

  unpacked = early.finish(body, :untagged) else panic("it isn't damaged")
  expect samples.standard(samples.triangles_of(unpacked.model)) == samples.standard(triangles)
  expect Unpacking.new().finish(body, :untagged) == unpacked
}

test "damage that an early stage finds isn't forgotten" {
  body = List.filled(first_stage_end + stage_size, u8(0xff))
  var early = Unpacking.new()
  early.add(body[..first_stage_end])
  early.read_early()
  expect early.progress is none and early.finish(body, :untagged) is none
}
