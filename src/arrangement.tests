import ./samples { place }

test "copies of one patch share a repeat, which comes before any patch that has them" {
  found: List<Copied> = [
    Copied { placement: place(9), faces: [(4, 6), (0, 7)] },
    Copied { placement: place(2), faces: [(0, 3), (1, 2)] },
    Copied { placement: place(1), faces: [(1, 4), (0, 5)] },
  ]

  expect arrange([1, 0], found) == Arrangement {
    repeats: [
      Repeat { patch: [Run { start: 0, end: 2 }], copies: [place(1), place(2)] },
      Repeat { patch: [Run { start: 1, end: 3 }], copies: [place(9)] },
    ],
    faces: [1, 0, 4, 5, 2, 3, 7, 6],
  }
}

test "runs" {
  expect runs_of([2, 3, 4, 6, 9, 10]).map(run => (run.start, run.end)) == [(2, 5), (6, 7), (9, 11)]
}
