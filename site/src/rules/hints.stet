// Advice for a player who's stuck.
import ./attempt { Attempt }
import ./hoop { Direction }
import ./pose { Pose }
import ./solver

// Someone who's this close to a rainbow is helped to finish, even if they'll be over par.
const nearly_there = 3

pub type Hint = sway(direction: Direction, to_go: Int) | undo(count: Int)

// Returns none if the hoops are sorted already.
pub fn hint_for(attempt: Attempt) -> Hint? {
  spec pose = attempt.routine.pose()
  spec so_far = attempt.marker()
  claim (result is none) == pose.is_rainbow()

  // The sway begins a way to a rainbow that's as long as the hint says, and there's no shorter one.
  claim if result is some(:sway(direction, to_go)) {
    pose.after(direction) is some(next)
      and can_sort(next, to_go - 1)
      and not can_sort(pose, to_go - 1)
  }

  // Nobody is sent back who can still make par, or who's within three sways of a rainbow.
  claim (result is some(:undo(_))) == not (is_on_course(attempt, so_far) or can_sort(pose, 3))

  // They're sent back far enough to make par, and no further.
  claim if result is some(:undo(count)) {
    1 <= count <= so_far
      and is_on_course(attempt, so_far - count)
      and every kept in so_far - count + 1..=so_far { not is_on_course(attempt, kept) }
  }

  (made, par) = (attempt.marker(), attempt.puzzle.par)
  prove solver.sorts(pose, []) == pose.is_rainbow()
  if solver.shortest(attempt.routine.pose(), max(par - made, nearly_there)) is some(sways) {
    return :sway(try sways.first(), sways.size)
  }

  :undo(made - sways_on_course(attempt))
}

// How many of the routine's first sways can be kept in a solution that makes par.
fn sways_on_course(attempt: Attempt) -> Size {
  spec so_far = attempt.marker()
  claim result <= so_far and is_on_course(attempt, result)
  claim every more in result + 1..=so_far { not is_on_course(attempt, more) }

  (routine, par) = (attempt.routine, attempt.puzzle.par)
  for kept in reverse 1..=min(attempt.marker(), par) {
    if solver.shortest(routine.poses[kept], par - kept) is not none { return kept }
  }

  0
}

// Whether a rainbow can be reached in at most `limit` sways.
spec fn can_sort(pose: Pose, limit: Int) -> Bool {
  any sways: [Direction] { solver.sorts(pose, sways) and sways.size <= limit }
}

// Whether par can still be made after the routine's first `kept` sways.
spec fn is_on_course(attempt: Attempt, kept: Int) -> Bool {
  attempt.routine.poses.get(kept) is some(pose) and can_sort(pose, attempt.puzzle.par - kept)
}
