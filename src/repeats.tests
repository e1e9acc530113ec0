fn repeat_of(start: Size, end: Size, copies: List<Placement>) -> Repeat {
  Repeat { patch: [Run { start, end }], copies }
}

const moved = Placement { symmetry: 0, offset: [10, 0, 0] }
const mirrored = Placement { symmetry: 1, offset: [0, 0, 0] }

fn read_back(repeats: [Repeat], stored_count: Size) -> List<Repeat> {
  var encoder = Encoder.new()
  write(edit encoder, repeats)
  bytes = encoder.finish()
  var decoder = Decoder.new(bytes)
  read(edit decoder, stored_count)
}

test "repeats read back" (placements: List<Placement>, gap: u8, length: u8) {
  start = 3 + Int(gap)
  patch: List<Run> = [Run { start: 1, end: 2 }, Run { start, end: start + 1 + Int(length) }]
  repeats = [Repeat { patch, copies: placements + [moved] }, repeat_of(600, 602, [mirrored])]
  expect read_back(repeats, 600) == repeats
}

test "a patch can't have faces that haven't been made yet" {
  expect read_back([repeat_of(4, 5, [moved])], 5).size == 1
  expect read_back([repeat_of(each(4, 5), 6, [moved])], 5) fails Damaged {}
}

test "copies can't take the model past its limit" {
  doublings = List.filled_by(31, i => repeat_of(0, 1 << i, [moved]))
  expect read_back(doublings[..30], 1).size == 30
  expect read_back(doublings, 1) fails Damaged {}
}
