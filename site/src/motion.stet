// The state of the animation, which changes with every frame.
import math { pi }
import ./reel { Reel }
import ./rules/hoop { Direction }
import ./rules/routine { Routine }
import ./scene { Scene }
import ./show

const stumble_seconds = 0.8

// A sway that she began and thought better of, and how far through that she is, from 0 to 1.
data Stumble { direction: Direction, part: F64 = 0.0 }

var reel: Reel? = none
var stumble: Stumble? = none
var seconds = 0.0

// For someone who has asked for less motion, the decorations stand still.
var is_calm = false

// How long the performance has been going, if it has begun.
var show_seconds: F64? = none

// The beat that the performance is on, where 0 is the first sway's.
pub live performed_beat = whole_beat()

fn whole_beat() -> Int? {
  time = try @show_seconds
  if not show.is_playing(time) { return none }
  show.beat_at(time, (try @reel).routine.sways.size).floor().to_int()
}

// Shows the routine's last pose at once, where `follow` would move the hoops there.
pub fn jump_to(routine: Routine) {
  @reel = Reel(routine)
  follow(routine)
}

pub fn follow(routine: Routine) {
  if edit @reel is some(reel) { reel.follow(routine) }
  @stumble = none
  @show_seconds = none
}

pub fn replay() { @show_seconds = 0.0 }

pub fn balk(direction: Direction) { @stumble = Stumble { direction } }

pub fn advance(elapsed: F64) {
  @is_calm = Window.matches_media("(prefers-reduced-motion: reduce)")
  if not @is_calm { @seconds += elapsed }
  if edit @stumble is some(stumble) { stumble.part += elapsed / stumble_seconds }
  if edit @reel is some(reel) {
    reel.advance(elapsed)
    if reel.is_at_rest() and reel.pose().is_rainbow() {
      @show_seconds = (@show_seconds else 0.0) + elapsed
    }
  }
}

// `aim` is the sway that the player is thinking of.
pub fn current_scene(aim: Direction?) -> Scene {
  film = @reel else return Scene { rings: [] }
  match @show_seconds {
    some(time) => show.performance_scene(film.routine, time, @seconds, @is_calm)
    none => rehearsal_scene(film, aim)
  }
}

fn rehearsal_scene(film: Reel, aim: Direction?) -> Scene {
  var shown = Scene(film.routine, film.beat, @seconds)
  if not film.is_at_rest() { return shown }
  pose = film.pose()
  if @stumble is some(stumble) and stumble.part < 1.0 {
    wiggle = 0.5 * (1.0 - stumble.part) * (5.0 * pi * stumble.part).sin()
    shown.hips = scene.hips_toward(stumble.direction, wiggle)
    shown.preview(pose, stumble.direction)
  } else if aim is some(direction) {
    shown.preview(pose, direction)
  }

  shown
}
