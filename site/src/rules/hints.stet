// Advice for a player who's stuck.
import ./hoop { Direction }
import ./routine { Routine }
import ./solver

// Someone who's this close to a rainbow is helped to finish, even if they'll be over par.
const nearly_there = 3

pub type Hint = sway(direction: Direction, to_go: Int) | undo(count: Int)

// Returns none if the hoops are sorted already.
pub fn hint_for(routine: Routine, par: Size) -> Hint? {
  made = routine.sways.size
  if solver.shortest(routine.pose(), max(par - made, nearly_there)) is some(sways) {
    return :sway(try sways.first(), sways.size)
  }

  :undo(made - sways_on_course(routine, par))
}

// How many of the routine's first sways can be kept in a solution that makes par.
fn sways_on_course(routine: Routine, par: Size) -> Size {
  for kept in reverse 1..=min(routine.sways.size, par) {
    if solver.shortest(routine.poses[kept], par - kept) is not none { return kept }
  }

  0
}
