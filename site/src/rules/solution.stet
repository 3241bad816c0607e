// Solutions, as they're sent in links and saved as bests.
import ./acts { Puzzle }
import ./attempt { Attempt }
import ./hoop { Direction }
import ./letters { spells }
import ./pose { Pose }
import ./routine { Routine, outcome }

// None of the sways is refused, and the first rainbow is at the last of them. That's stricter than
// `solver.sorts`, which lets sways go on past a rainbow. Bests and links need it because they're
// read from text that anyone can write, and a show has to end where a player would have to stop.
spec fn solves(start: Pose, sways: [Direction]) -> Bool {
  outcome(start, sways) is some(pose) and pose.is_rainbow()
}

// The routine that these letters spell, if it solves the puzzle.
pub fn parse(puzzle: Puzzle, text: Str) -> Routine? {
  claim (result is not none)
    == (any sways: [Direction] { spells(text, sways) and solves(puzzle.start, sways) })
  claim if result is some(routine) {
    spells(text, routine.sways)
      and routine.poses[0] == puzzle.start
      and solves(puzzle.start, routine.sways)
  }

  sways = try letters.parse(text)
  routine = Routine.along(puzzle.start, sways)
  if routine.sways.size < sways.size { return none }
  if routine.pose().is_rainbow() { routine } else { none }
}

// The text to save as the puzzle's best in place of `saved`, if this attempt has beaten that.
pub fn new_best(attempt: Attempt, saved: Str) -> Text? {
  spec start = attempt.puzzle.start
  spec made = attempt.routine.sways

  // A tie leaves the earlier best, and text that doesn't solve the puzzle is no best at all.
  claim (result is not none)
    == (solves(start, made) and every best: [Direction] {
      if spells(saved, best) and solves(start, best) { made.size < best.size }
    })

  // What's saved solves the puzzle. It has a letter for each sway, so a best never gets longer.
  claim if result is some(text) { spells(text, made) and solves(start, made) }

  if not attempt.is_solved() { return none }
  if parse(attempt.puzzle, saved) is some(best) and best.sways.size <= attempt.marker() {
    return none
  }

  letters.of(attempt.routine.sways)
}
