// What one frame shows. It's plain data, so it can be worked out and tested without a canvas.
import math { pi }
import ./rules/hoop { Direction, HoopSize, lift }
import ./rules/pose { Pose }
import ./rules/routine { Routine }

// A hoop as it's drawn, which may be between two heights and two leans. `turn` is in quarters,
// clockwise from the back.
pub data Ring { size: HoopSize, height: F64, turn: F64, cue: Cue? = none }

// What a sway that the player is thinking of would do to a hoop.
pub type Cue = climbs | sinks | is_at_risk

// How far the performer has pushed her hips each way, where 1 is a full sway.
pub data Hips { right: F64 = 0.0, front: F64 = 0.0 }

pub data Scene {
  rings: List<Ring>,
  hips: Hips = Hips {},
  // This drives what moves only for decoration, such as the tape on the hoops.
  seconds: F64 = 0.0,
}

pub fn Scene.new(routine: Routine, beat: F64, seconds: F64) -> Scene {
  Scene { rings: rings_at(routine, beat), hips: hips_at(routine, beat), seconds }
}

// Goes from 0 to 1 as `part` does, but starts and stops gently.
pub fn ease(part: F64) -> F64 {
  done = part.clamp(0.0, 1.0)
  done * done * (3.0 - 2.0 * done)
}

// Each sway takes one beat. Before the first and after the last, the hoops only turn.
pub fn rings_at(routine: Routine, beat: F64) -> List<Ring> {
  last = routine.sways.size
  done = beat.floor().to_int_clamped(0, last)
  next = routine.poses[min(done + 1, last)]
  var rings = List<Ring>()
  for place, hoop in routine.poses[done].hoops {
    climb = F64(next.hoops[place].height - hoop.height)
    rings.push(Ring {
      size: hoop.size,
      height: F64(hoop.height) + climb * ease(beat - F64(done)),
      turn: F64(Int(hoop.lean)) + F64(hoop.size.quarters) * (beat - F64(done)),
    })
  }

  rings
}

pub fn hips_at(routine: Routine, beat: F64) -> Hips {
  if not (0.0 <= beat < F64(routine.sways.size)) { return Hips {} }
  hips_toward(routine.sways[beat.to_int_clamped()], (pi * beat.floor_mod(1.0)).sin())
}

pub fn hips_toward(direction: Direction, reach: F64) -> Hips {
  match direction {
    :back => Hips { front: -reach }
    :right => Hips { right: reach }
    :front => Hips { front: reach }
    :left => Hips { right: -reach }
  }
}

pub fn Scene.preview(edit self, pose: Pose, sway: Direction) {
  at_risk: List<Int> = match pose.mishap(sway) {
    some(:clash(upper, lower)) => [upper, lower]
    some(:drops(place)) | some(:flies_off(place)) => [place]
    none => []
  }

  for place, hoop in pose.hoops {
    @rings[place].cue = if at_risk.has(place) {
      some(:is_at_risk)
    } else {
      cue_for(lift(hoop.lean, sway))
    }
  }
}

table cue_for(climb: Int) -> Cue? {
  1    => :climbs
  -1   => :sinks
  else => none
}
