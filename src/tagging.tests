import random
import ./samples { change }

test "each line sets only its own tag, and a name that no face has is dropped" {
  changes = [
    change(:part, "spare", 1),
    change(:part, "glass", 1),
    change(:material, "Ruby", 2),
    change(:material, "Ruby", 3),
    change(:part, "", 4),
    change(:group, "last", 5),
  ]

  tagged = Tagging.of(Labels { changes }, 5)
  expect tagged.names.map(name => name.utf8_lossy()) == ["", "Ruby", "glass"]
  expect tagged.spans.map(span => (span.start, span.end, span.tags))
    == [(0, 1, no_tags), (1, 2, [2, 0, 0]), (2, 4, [2, 0, 1]), (4, 5, [0, 0, 1])]
}

test "lines that tag no face leave a model untagged" {
  count = each(0, 3)
  changes = [change(:group, "", 0), change(:part, "spare", count)]
  expect Tagging.of(Labels { changes }, count) == Tagging.untagged(count)
  expect not Tagging.untagged(count).has_tags()
}

test "each face has the latest names above it" (seed: u32, face_count: u8) {
  var rng = random.new(seed)
  given = samples.any_labels(edit rng, face_count)
  expect samples.spelled_out(Tagging.of(given, face_count))
    == samples.plain_tagging(given, face_count)
}

fn written(tagged: Tagging) -> List<u8> {
  var encoder = Encoder.new()
  tagged.write(edit encoder)
  encoder.finish()
}

fn read_back(bytes: [u8], face_count: Size) -> Tagging fails Damaged {
  var decoder = Decoder.new(bytes)
  read(edit decoder, face_count)
}

test "what's written reads back" (seed: u32, face_count: u8) {
  var rng = random.new(seed)
  tagged = Tagging.of(samples.any_labels(edit rng, face_count), face_count)
  expect read_back(written(tagged), face_count) == tagged
}

test "a name that no OBJ file could have had is damage" {
  name = each("cap\nf 1 2 3", "cap\rg", "a\u{0}", " cap", "cap\t", "x".repeat(1025))
  given = each(Labels { changes: [change(:part, name, 0)] }, Labels { libraries: [name.bytes] })
  expect read_back(written(Tagging.of(given, 1)), 1) fails Damaged {}
}

test "names that are repeated or out of order are damage, and so are too many faces" {
  spans: List<Span> = [Span { start: 0, end: 1, tags: no_tags }]
  forged = each(
    Tagging { libraries: [['a'], ['b'], ['a']], spans },
    Tagging { names: [[], ['a'], ['a']], spans },
    Tagging { names: [[], ['b'], ['a']], spans },
    Tagging.untagged(2),
  )

  expect read_back(written(forged), 1) fails Damaged {}
}
