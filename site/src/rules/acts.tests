import codec
import sha256
import ./notation { written }

test "the acts grow from two hoops to a dozen, and each can be solved" {
  set_time_limit(120s)
  puzzles = List.filled_by(acts.size, i => Puzzle(:act(i + 1)))
  expect puzzles.map(puzzle => puzzle.start.hoops.size) == [2, 3, 4, 5, 6, 7, 8, 9, 10, 12, 12, 12]

  // These came from a separate breadth-first search, when the acts were chosen.
  expect puzzles.map(puzzle => puzzle.par) == [1, 2, 3, 3, 4, 4, 5, 5, 6, 5, 7, 8]
}

test "an encore has a dozen tangled hoops, six sways from a rainbow" {
  set_time_limit(120s)
  puzzle = Puzzle(:encore(each(0, 1, 2, 3, 4, 5, 77, 1234, 65535)))
  expect puzzle.start.hoops.size == 12 and puzzle.par == 6 and puzzle.start.tangles() >= 12
  expect puzzle.start.choices() >= 3
}

// People have shared these addresses and saved stars under them. If this test or the next fails,
// mend scramble.stet and leave the answers alone, even if it's `random` that has changed.
test "an encore is the puzzle that it has always been" {
  expect written(Puzzle(:encore(0)).start) == "Sv11 Lv12 Sv9 Mv13 M^4 L^6 M^2 M^1 S<5 L>2 S<3 L^0"
  expect written(Puzzle(:encore(1)).start) == "M<11 M<10 M<9 L<9 S>12 Lv7 M^3 L<5 S>8 S^5 Sv0 L>1"
  expect written(Puzzle(:encore(1234)).start) == "M^11 M^10 L>6 L>5 L>4 M<6 S>8 S^5 S^4 S<1 Mv3 L^1"
  expect written(Puzzle(:encore(65535)).start)
    == "L>14 M>12 Sv10 L^9 S<4 S<3 Mv5 Mv4 S<0 L>5 Mv1 Lv1"
}

// A small change to what's worth playing would alter only a few encores, so this looks at many.
test "the first 200 encores, and 200 from across the rest, are as they have always been" {
  set_time_limit(120s)
  numbers = List.filled_by(200, i => i + 1) + List.filled_by(200, i => 327 * (i + 1))
  hoops = numbers.map(number => written(start_of(:encore(u16(number))))).join("\n")
  expect codec.hex(sha256.sha256(hoops))
    == "04a0f75b432818ed7a323881f35cc00dc532be6ea5a9188b054fcc3237d1e399"
}

test "the encores follow the last act" {
  expect Billing.act(11).next() == :act(12)
  expect Billing.act(12).next() == :encore(1)
  expect Billing.encore(1).next() == :encore(2)
}

expect opening_number().pose().is_rainbow()
