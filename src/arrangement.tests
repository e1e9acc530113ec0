import ./growth { Pair }
import ./samples { place }

fn copy_of(placement: Placement, faces: [(FaceId, FaceId)]) -> Copied {
  pairs = faces.map(((from, to)) => Pair {
    source: surface.edge_of(from, 0),
    target: surface.edge_of(to, 0),
  })

  Copied { placement, pairs }
}

test "copies of one patch share a repeat, which comes before any patch that has them" {
  found: List<Copied> = [
    copy_of(place(9), [(4, 6), (0, 7)]),
    copy_of(place(2), [(0, 3), (1, 2)]),
    copy_of(place(1), [(1, 4), (0, 5)]),
  ]

  expect arrange([1, 0], found, large_size: each(1, 100)) == Arrangement {
    repeats: [
      Repeat { patch: [Run { start: 0, end: 2 }], copies: [place(1), place(2)] },
      Repeat { patch: [Run { start: 1, end: 3 }], copies: [place(9)] },
    ],
    faces: [1, 0, 4, 5, 2, 3, 7, 6],
  }
}

test "runs" {
  order = [2, 3, 4, 6, 9, 10].map(position => u64(position + 1) << 32)
  expect runs_of(order).map(run => (run.start, run.end)) == [(2, 5), (6, 7), (9, 11)]
}
