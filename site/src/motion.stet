// The state of the animation, which changes with every frame.
import math { pi }
import ./reel { Reel }
import ./rules/hoop { Direction }
import ./rules/routine { Routine }
import ./scene { Scene }

const stumble_seconds = 0.8

// A sway that she began and thought better of, and how far through that she is, from 0 to 1.
data Stumble { direction: Direction, part: F64 = 0.0 }

var reel: Reel? = none
var stumble: Stumble? = none
var seconds = 0.0

pub fn cut_to(rehearsal: Routine) {
  @reel = Reel(rehearsal)
  @stumble = none
}

pub fn follow(rehearsal: Routine) {
  if edit @reel is some(reel) { reel.follow(rehearsal) }
  @stumble = none
}

pub fn balk(direction: Direction) { @stumble = Stumble { direction } }

// For someone who has asked for less motion, the decorations stand still.
pub fn advance(elapsed: F64, is_calm: Bool) {
  if edit @reel is some(reel) { reel.advance(elapsed) }
  if edit @stumble is some(stumble) { stumble.part += elapsed / stumble_seconds }
  if not is_calm { @seconds += elapsed }
}

// `aim` is the sway that the player is thinking of.
pub fn current_scene(aim: Direction?) -> Scene {
  film = @reel else return Scene { rings: [] }
  var shown = Scene {
    rings: scene.rings_at(film.routine, film.beat),
    hips: scene.hips_at(film.routine, film.beat),
    seconds: @seconds,
  }

  if not film.is_at_rest() { return shown }
  pose = film.routine.poses[film.beat.to_int_clamped()]
  if @stumble is some(stumble) and stumble.part < 1.0 {
    wiggle = 0.5 * (1.0 - stumble.part) * (5.0 * pi * stumble.part).sin()
    shown.hips = scene.hips_toward(stumble.direction, wiggle)
    shown.preview(pose, stumble.direction)
  } else if aim is some(direction) {
    shown.preview(pose, direction)
  }

  shown
}
