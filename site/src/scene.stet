// What one frame shows. It's plain data, so it can be worked out and tested without a canvas.
import math { pi }
import ./rules/hoop { Direction, HoopSize, lift }
import ./rules/pose { Pose, is_safe, spares }
import ./rules/routine { Routine }

const trail_points = 80

// A hoop as it's drawn, which may be between two heights and two leans. `turn` is in quarters,
// clockwise from the back. `trail` has the heights that it has come through, latest first.
pub data Ring { size: HoopSize, height: F64, turn: F64, trail: List<F64>, cue: Cue? = none }

// What a sway that the player is thinking of would do to a hoop.
pub type Cue = climbs | sinks | is_at_risk

// How far the performer has pushed her hips each way, where 1 is a full sway.
pub data Hips { right: F64 = 0.0, front: F64 = 0.0 }

pub data Scene {
  rings: List<Ring>,
  hips: Hips = Hips {},
  // This drives what moves only for decoration, such as the tape on the hoops.
  seconds: F64 = 0.0,
  // This is 0 in rehearsal, and 1 once the house lights are down.
  darkness: F64 = 0.0,
  // How long it is since a performance's last sway.
  finale_seconds: F64 = 0.0,
}

pub fn Scene.new(routine: Routine, beat: F64, seconds: F64) -> Scene {
  Scene { rings: rings_at(routine, beat), hips: hips_at(routine, beat), seconds }
}

// Goes from 0 to 1 as `part` does, but starts and stops gently.
pub fn ease(part: F64) -> F64 {
  done = part.clamp(0.0, 1.0)
  done * done * (3.0 - 2.0 * done)
}

// Each sway takes one beat. Before the first and after the last, the hoops only turn.
pub fn rings_at(routine: Routine, beat: F64) -> List<Ring> {
  var rings = List<Ring>()
  for place, hoop in routine.poses[0].hoops {
    rings.push(Ring {
      size: hoop.size,
      height: height_at(routine, place, beat),
      turn: F64(Int(hoop.lean)) + F64(hoop.size.quarters) * beat,
      trail: trail_at(routine, place, min(beat, F64(routine.sways.size))),
    })
  }

  rings
}

fn height_at(routine: Routine, place: Int, beat: F64) -> F64 {
  done = beat.to_int_clamped(0, routine.sways.size)
  from = routine.poses[done].hoops[place].height
  to = routine.poses[min(done + 1, routine.sways.size)].hoops[place].height
  F64(from) + F64(to - from) * ease(beat - F64(done))
}

// A longer routine is squeezed to fit, until its oldest sways have to run off the edge.
fn trail_at(routine: Routine, place: Int, beat: F64) -> List<F64> {
  beats_a_point = (beat + 0.5).clamp(4.0, 8.5) / F64(trail_points)
  List.filled_by(trail_points, age => height_at(routine, place, beat - F64(age) * beats_a_point))
}

pub fn hips_at(routine: Routine, beat: F64) -> Hips {
  if beat < 0.0 { return Hips {} }
  if beat >= F64(routine.sways.size) { return circling_hips(beat - F64(routine.sways.size)) }
  hips_toward(routine.sways[beat.to_int_clamped()], (pi * beat.floor_mod(1.0)).sin())
}

// In the finale, she just keeps the hoops going.
fn circling_hips(beats: F64) -> Hips {
  reach = 0.4 * ease(beats / 2.0)
  Hips { right: reach * (beats * pi).sin(), front: -reach * (beats * pi).cos() }
}

pub fn hips_toward(direction: Direction, reach: F64) -> Hips {
  match direction {
    :back => Hips { front: -reach }
    :right => Hips { right: reach }
    :front => Hips { front: reach }
    :left => Hips { right: -reach }
  }
}

pub fn Scene.preview(edit self, pose: Pose, sway: Direction) {
  // Each hoop is marked with what would become of it, however many are at risk.
  claim every place, hoop in pose.hoops {
    climb = hoop.after(sway).height - hoop.height
    match @rings[place].cue {
      some(:is_at_risk) => not spares(pose, sway, place)
      some(:climbs) => spares(pose, sway, place) and climb > 0
      some(:sinks) => spares(pose, sway, place) and climb < 0
      none => spares(pose, sway, place) and climb == 0
    }
  }

  // Nobody is warned off a sway that can be made, or led into one that can't.
  claim is_safe(pose, sway)
    == (every place in 0..pose.hoops.size { @rings[place].cue != some(:is_at_risk) })

  for place, hoop in pose.hoops {
    @rings[place].cue = if pose.mishap_of(place, sway) is not none {
      some(:is_at_risk)
    } else {
      cue_for(lift(hoop.lean, sway))
    }
  }
}

table cue_for(climb: Int) -> Cue? {
  1    => :climbs
  -1   => :sinks
  else => none
}
