// The sways that the player has made, and the poses that they led through.
import ./hoop { Direction }
import ./pose { Pose, follows, is_safe }

// Where these sways lead. It's none if one of them is refused, or comes after a rainbow.
pub spec fn outcome(start: Pose, sways: [Direction]) -> Pose? {
  last = sways.last() else return start
  before = try outcome(start, sways[..sways.size - 1])
  if before.is_rainbow() { none } else { before.after(last) }
}

pub type Routine { pub readonly poses: List<Pose>, pub readonly sways: List<Direction> }
  claim @poses.size == @sways.size + 1
  // The page only changes the hoops through a Routine, so every move that it shows keeps the rules.
  claim every i, sway in @sways { follows(@poses[i], sway, @poses[i + 1]) }

pub fn Routine.new(take start: Pose) -> Routine { Routine { poses: [start], sways: [] } }

// Makes the sways in turn, but stops at the first rainbow, or before the first that's refused.
pub fn Routine.along(start: Pose, sways: [Direction]) -> Routine {
  spec made = result.sways.size
  claim made <= sways.size and result.sways == sways[..made] and result.poses[0] == start
  claim every count in 0..=made { outcome(start, sways[..count]) == some(result.poses[count]) }
  claim every count in made + 1..=sways.size { outcome(start, sways[..count]) is none }

  var routine = Routine(start)
  for index, direction in sways {
    invariant routine.sways == sways[..index] and routine.poses[0] == start
    invariant every count in 0..=index {
      outcome(start, sways[..count]) == some(routine.poses[count])
    }

    if routine.pose().is_rainbow() or not routine.sway(direction) {
      prove every count in index + 1..=sways.size { outcome(start, sways[..count]) is none } by {
        stays_stuck(start, sways, index + 1, count)
      }

      break
    }
  }

  routine
}

// Once sways lead nowhere, so do any that begin with them.
proof fn stays_stuck(start: Pose, sways: [Direction], stuck: Size, count: Size) {
  require stuck <= count <= sways.size and outcome(start, sways[..stuck]) is none
  claim outcome(start, sways[..count]) is none

  if count > stuck { stays_stuck(start, sways, stuck, count - 1) }
}

// The pose that the routine has reached.
pub fn Routine.pose(self) -> read Pose { @poses[@sways.size] }

// Returns false if the sway can't be made.
pub fn Routine.sway(edit self, direction: Direction) -> Bool {
  claim result == is_safe((old self).pose(), direction)
  claim if result {
    @sways == old @sways + [direction] and @poses[..@sways.size] == old @poses
  }

  claim if not result { identical(self, old self) }

  next = @pose().after(direction) else return false
  @poses.push(next)
  @sways.push(direction)
  true
}

// Takes back all but the first `count` sways.
pub fn Routine.rewind(edit self, count: Size) {
  require count <= @sways.size
  claim @sways == (old @sways)[..count] and @poses == (old @poses)[..count + 1]

  @sways.truncate(count)
  @poses.truncate(count + 1)
}

// However long a routine is, a hoop that starts above another of its size is still above it.
pub proof fn equals_never_pass(routine: Routine, count: Size, upper: Size, lower: Size) {
  spec start = routine.poses[0].hoops

  require count <= routine.sways.size and upper < start.size and lower < start.size
  require start[upper].size == start[lower].size and start[upper].height > start[lower].height

  spec now = routine.poses[count].hoops
  claim now.size == start.size
  claim now[upper].size == now[lower].size and now[upper].height > now[lower].height

  if count > 0 { equals_never_pass(routine, count - 1, upper, lower) }
}
