// What each of a plan's sways would come to, whether or not it has been made.
import ./attempt { Attempt }
import ./pose { Mishap }
import ./routine { Routine, outcome }

// A sway is out of reach if it comes after one that's refused, or after a rainbow.
pub type Prospect = leaves(tangles: Int) | refused(Mishap) | out_of_reach

pub fn prospects(attempt: Attempt) -> List<Prospect> {
  claim result.size == attempt.plan.size
  claim every index, prospect in result { is_foretold(attempt, index, prospect) }

  furthest = Routine.along(attempt.puzzle.start, attempt.plan)
  List.filled_by(attempt.plan.size, index => {
    if index < furthest.sways.size { return :leaves(furthest.poses[index + 1].tangles()) }
    if index > furthest.sways.size or furthest.pose().is_rainbow() { return :out_of_reach }
    :refused(furthest.pose().mishap(attempt.plan[index]) else panic("a safe sway wasn't made"))
  })
}

spec fn is_foretold(attempt: Attempt, index: Size, prospect: Prospect) -> Bool {
  before = outcome(attempt.puzzle.start, attempt.plan[..index])
  after = outcome(attempt.puzzle.start, attempt.plan[..index + 1])
  match prospect {
    :leaves(tangles) => after is some(pose) and tangles == pose.tangles()
    :refused(mishap) =>
      before is some(pose) and not pose.is_rainbow() and pose.mishap(attempt.plan[index]) == mishap
    :out_of_reach => before?.is_rainbow() else true
  }
}
