test "the acts grow from two hoops to a dozen, and each can be solved" {
  set_time_limit(120s)
  puzzles = List.filled_by(acts.size, i => Puzzle(:act(i + 1)))
  expect puzzles.map(puzzle => puzzle.start.hoops.size) == [2, 3, 4, 5, 6, 7, 8, 9, 10, 12, 12, 12]

  // These came from a separate breadth-first search, when the acts were chosen.
  expect puzzles.map(puzzle => puzzle.par) == [1, 2, 3, 3, 4, 4, 5, 5, 6, 5, 7, 8]
}

test "an encore has a dozen tangled hoops, six sways from a rainbow" {
  set_time_limit(120s)
  puzzle = Puzzle(:encore(each(0, 1, 2, 3, 4, 5, 77, 1234, 65535)))
  expect puzzle.start.hoops.size == 12 and puzzle.par == 6 and puzzle.start.tangles() >= 12
  expect puzzle.start.choices() >= 3
}

test "an encore's number decides its hoops" {
  expect Puzzle(:encore(1)).start == Puzzle(:encore(1)).start
  expect Puzzle(:encore(1)).start != Puzzle(:encore(2)).start
}

test "the encores follow the last act" {
  expect Billing.act(11).next() == :act(12)
  expect Billing.act(12).next() == :encore(1)
  expect Billing.encore(1).next() == :encore(2)
}

expect opening_number().pose().is_rainbow()
