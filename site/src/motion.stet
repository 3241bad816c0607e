// The state of the animation, which changes with every frame.
import ./reel { Reel }
import ./rules/routine { Routine }
import ./scene { Scene }

var reel: Reel? = none
var seconds = 0.0

pub fn cut_to(rehearsal: Routine) { @reel = Reel(rehearsal) }

pub fn follow(rehearsal: Routine) {
  if edit @reel is some(reel) { reel.follow(rehearsal) }
}

// For someone who has asked for less motion, the decorations stand still.
pub fn advance(elapsed: F64, is_calm: Bool) {
  if edit @reel is some(reel) { reel.advance(elapsed) }
  if not is_calm { @seconds += elapsed }
}

pub fn current_scene() -> Scene {
  film = @reel else return Scene { rings: [] }
  Scene {
    rings: scene.rings_at(film.routine, film.beat),
    hips: scene.hips_at(film.routine, film.beat),
    seconds: @seconds,
  }
}
