import ./acts { ActNumber, Puzzle }

test "hints lead to a rainbow from wherever the player has wandered" (
  number: ActNumber,
  wandering: List<Direction>,
) {
  set_time_limit(120s)
  puzzle = Puzzle(:act(number))
  var routine = Routine(puzzle.start)
  for sway in wandering { _ = routine.sway(sway) }

  was_sent_back = hint_for(routine, puzzle.par) is some(:undo(_))
  if hint_for(routine, puzzle.par) is some(:undo(count)) {
    routine.rewind(routine.sways.size - count)
  }

  some(:sway(_, promised)) = hint_for(routine, puzzle.par) else {
    expect routine.pose().is_rainbow()
    return
  }

  for remaining in reverse 1..=promised {
    some(:sway(direction, to_go)) = hint_for(routine, puzzle.par) else panic("the hints ran out")
    expect to_go == remaining and routine.sway(direction)
  }

  expect routine.pose().is_rainbow()
  if was_sent_back { expect routine.sways.size == puzzle.par }
}
