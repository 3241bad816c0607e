// One try at a puzzle: a plan of sways, and how many of them have been made. It keeps a routine and
// its puzzle together, so that a rainbow can't be credited to any other.
//
// Throughout the page, a sway's `index` counts from 0, and its `number` from 1, as the player sees
// it. The marker is the number of the last sway that's made. A `place` is a hoop's in the rainbow,
// and a `beat` is a time in the animation or the music.
import ./acts { Puzzle }
import ./hoop { Direction }
import ./pose { is_safe }
import ./routine { Routine, outcome }
import ./solver

// `routine` has the sways that are made. The rest of `plan` is ahead, and may not be possible.
pub type Attempt {
  pub readonly puzzle: Puzzle,
  pub readonly plan: List<Direction>,
  pub readonly routine: Routine,
}
  claim @routine.poses[0] == @puzzle.start
  claim @routine.sways.size <= @plan.size and @routine.sways == @plan[..@routine.sways.size]
  // The hoops are where the made sways lead from the puzzle's start, with none refused.
  claim every count, pose in @routine.poses { outcome(@puzzle.start, @plan[..count]) == some(pose) }

pub fn Attempt.new(take puzzle: Puzzle, take plan: List<Direction> = []) -> Attempt {
  claim result.puzzle == puzzle and result.routine.sways.is_empty() and result.plan == plan

  routine = Routine(puzzle.start)
  Attempt { puzzle, plan, routine }
}

// How many of the plan's sways are made.
pub fn Attempt.marker(self) -> Size { @routine.sways.size }

// Makes a sway in place of the first that's ahead. Returns false if it can't be made.
pub fn Attempt.sway(edit self, direction: Direction) -> Bool {
  spec pose = (old @routine).pose()
  spec later = (old @plan)[min(old @marker() + 1, (old @plan).size)..]
  claim result == (is_safe(pose, direction) and not pose.is_rainbow())
  claim if result {
    @puzzle == old @puzzle
      and @routine.sways == old @routine.sways + [direction]
      and @plan == @routine.sways + later
  }

  claim if not result { identical(self, old self) }

  index = @marker()
  if @routine.pose().is_rainbow() or not @routine.sway(direction) { return false }
  if index < @plan.size { @plan[index] = direction } else { @plan.push(direction) }
  true
}

// Leaves just the plan's first `count` sways made. Returns false if they can't all be.
pub fn Attempt.move_to(edit self, count: Size) -> Bool {
  claim result == (count <= @plan.size and outcome(@puzzle.start, @plan[..count]) is not none)
  claim @puzzle == old @puzzle and @plan == old @plan
  claim if result { @marker() == count } else { identical(self, old self) }

  if count <= @marker() {
    @routine.rewind(count)
    return true
  }

  if count > @plan.size { return false }
  reached = Routine.along(@puzzle.start, @plan[..count])
  if reached.sways.size < count { return false }
  @routine = reached
  true
}

// Drops the sways that are ahead.
pub fn Attempt.cut(edit self) {
  claim @puzzle == old @puzzle and @routine == old @routine and @plan == @routine.sways

  @plan.truncate(@marker())
}

// Takes out the plan's sway at this index.
pub fn Attempt.remove(edit self, index: Size) {
  require index < @plan.size
  claim @puzzle == old @puzzle and @plan == (old @plan)[..index] + (old @plan)[index + 1..]
  claim if index >= old @marker() { @routine == old @routine }

  // The other made sways stay made, as far as they still can be.
  claim if index < old @marker() {
    every count in 0..old @marker() {
      (count <= @marker()) == (outcome(@puzzle.start, @plan[..count]) is not none)
    }
  }

  // The player loses no move from before that sway, and is given none that was only ahead.
  claim if index < old @marker() { index <= @marker() < old @marker() }

  made = @marker()
  _ = @plan.remove(index)
  if index < made { @routine = Routine.along(@puzzle.start, @plan[..made - 1]) }
}

pub fn Attempt.is_solved(self) -> Bool {
  // The same sways, made afresh from the puzzle's start, would end in a rainbow.
  claim result == solver.sorts(@puzzle.start, @routine.sways)

  proof rest_sorts(@routine, 0)
  @routine.pose().is_rainbow()
}

// The sways that are left after the first `count` sort the hoops exactly if the routine ends in a
// rainbow.
proof fn rest_sorts(routine: Routine, count: Size) {
  require count <= routine.sways.size
  claim solver.sorts(routine.poses[count], routine.sways[count..]) == routine.pose().is_rainbow()

  if count < routine.sways.size { rest_sorts(routine, count + 1) }
}
