import ./acts { ActNumber, Puzzle }

test "hints lead to a rainbow from wherever the player has wandered" (
  number: ActNumber,
  wandering: List<Direction>,
) {
  set_time_limit(120s)
  puzzle = Puzzle(:act(number))
  var attempt = Attempt(puzzle)
  for sway in wandering { _ = attempt.sway(sway) }

  was_sent_back = hint_for(attempt) is some(:undo(_))
  if hint_for(attempt) is some(:undo(count)) { expect attempt.move_to(attempt.marker() - count) }

  some(:sway(_, promised)) = hint_for(attempt) else {
    expect attempt.routine.pose().is_rainbow()
    return
  }

  for remaining in reverse 1..=promised {
    some(:sway(direction, to_go)) = hint_for(attempt) else panic("the hints ran out")
    expect to_go == remaining and attempt.sway(direction)
  }

  expect attempt.routine.pose().is_rainbow()
  if was_sent_back { expect attempt.marker() == puzzle.par }
}

fn hint_after(number: ActNumber, sways: [Direction]) -> Hint? {
  var attempt = Attempt(Puzzle(:act(number)))
  for sway in sways { expect attempt.sway(sway) }

  hint_for(attempt)
}

// In act 10, back, left, front, right, back makes par. These answers came from a separate search.
test "a hint keeps every sway that's on course" {
  expect hint_after(10, [:back, :left, :front, :front, :back]) == some(:undo(2))
  expect hint_after(10, [:back, :left, :front, :right, :right]) == some(:undo(1))
}

test "someone who's three sways from a rainbow is helped to finish, though they're over par" {
  expect hint_after(10, [:back, :left, :front, :right, :right, :right]) == some(:sway(:back, 3))
}
