// One try at a puzzle. It keeps a routine and its puzzle together, so that a rainbow can't be
// credited to any other.
import ./acts { Puzzle }
import ./hoop { Direction }
import ./pose { is_safe }
import ./routine { Routine }
import ./solver

pub type Attempt { pub readonly puzzle: Puzzle, pub readonly routine: Routine }
  claim @routine.poses[0] == @puzzle.start

pub fn Attempt.new(take puzzle: Puzzle) -> Attempt {
  claim result.puzzle == puzzle and result.routine.sways.is_empty()

  routine = Routine(puzzle.start)
  Attempt { puzzle, routine }
}

// Returns false if the sway can't be made.
pub fn Attempt.sway(edit self, direction: Direction) -> Bool {
  claim result == is_safe((old @routine).pose(), direction)
  claim if result {
    @puzzle == old @puzzle and @routine.sways == old @routine.sways + [direction]
  }

  claim if not result { identical(self, old self) }

  @routine.sway(direction)
}

// Takes back all but the first `count` sways.
pub fn Attempt.rewind(edit self, count: Size) {
  require count <= @routine.sways.size
  claim @puzzle == old @puzzle and @routine.sways == (old @routine.sways)[..count]

  @routine.rewind(count)
}

pub fn Attempt.is_solved(self) -> Bool {
  // The same sways, made afresh from the puzzle's start, would end in a rainbow.
  claim result == solver.sorts(@puzzle.start, @routine.sways)

  proof rest_sorts(@routine, 0)
  @routine.pose().is_rainbow()
}

// The sways that are left at any beat sort the hoops exactly if the routine ends in a rainbow.
proof fn rest_sorts(routine: Routine, beat: Size) {
  require beat <= routine.sways.size
  claim solver.sorts(routine.poses[beat], routine.sways[beat..]) == routine.pose().is_rainbow()

  if beat < routine.sways.size { rest_sorts(routine, beat + 1) }
}
