// Solutions, as they're sent in links.
import ./acts { Puzzle }
import ./hoop { Direction }
import ./letters { spells }
import ./pose { Pose }
import ./routine { Routine, outcome }

// None of the sways is refused, and the first rainbow is at the last of them.
spec fn solves(start: Pose, sways: [Direction]) -> Bool {
  not sways.is_empty() and outcome(start, sways) is some(pose) and pose.is_rainbow()
}

// The routine that these letters spell, if it solves the puzzle.
pub fn parse(puzzle: Puzzle, text: Str) -> Routine? {
  claim (result is not none)
    == (any sways: [Direction] { spells(text, sways) and solves(puzzle.start, sways) })
  claim if result is some(routine) {
    spells(text, routine.sways)
      and routine.poses[0] == puzzle.start
      and solves(puzzle.start, routine.sways)
  }

  sways = try letters.parse(text)
  routine = Routine.along(puzzle.start, sways)
  if sways.is_empty() or routine.sways.size < sways.size { return none }
  if routine.pose().is_rainbow() { routine } else { none }
}
