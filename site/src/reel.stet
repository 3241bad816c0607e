// The rules move the hoops at once. The reel is a film of the routine that runs forward or backward
// to catch up with them, so the player never has to wait for an animation.
import ./rules/pose { Pose }
import ./rules/routine { Routine }

const slowest_beats_a_second = 1.9

// `beat` is how far into the routine the picture is, and `goal` is where it's heading.
pub type Reel { pub readonly routine: Routine, pub readonly beat: F64, goal: F64 }

pub fn Reel.new(take routine: Routine) -> Reel {
  end = F64(routine.sways.size)
  Reel { routine, beat: end, goal: end }
}

// Sways that were taken back stay on the reel until others replace them, so that they can be shown
// in reverse.
pub fn Reel.follow(edit self, latest: Routine) {
  var shared = 0
  for index, sway in latest.sways {
    if @routine.sways.get(index) != sway { break }
    shared += 1
  }

  if shared < latest.sways.size {
    @routine = latest
    @beat = min(@beat, F64(shared))
  }

  @goal = F64(latest.sways.size)
}

// It runs faster when it has further to go.
pub fn Reel.advance(edit self, seconds: F64) {
  step = seconds * slowest_beats_a_second * max((@goal - @beat).abs().powi(2), 1.0)
  @beat = @goal.clamp(@beat - step, @beat + step)
}

pub fn Reel.is_at_rest(self) -> Bool { @beat == @goal }

// The last pose that the picture has passed.
pub fn Reel.pose(self) -> read Pose { @routine.poses[@beat.to_int_clamped()] }
