// Dragging on the stage previews a sway, and letting go makes it.
import browser
import ./game
import ./rules/hoop { Direction }

// A drag that's shorter than this many pixels does nothing, so dragging back calls a sway off.
const shortest_drag = 24.0

data Grip { pointer: Int, x: F64, y: F64 }

var grip: Grip? = none

fn direction_of(across: F64, down: F64) -> Direction? {
  if across.hypot(down) < shortest_drag { return none }
  if across.abs() > down.abs() {
    return if across > 0.0 { :right } else { :left }
  }

  if down > 0.0 { :front } else { :back }
}

// A finger is primary only if no other was down when it landed. Any other, anywhere on the page,
// calls the drag off. The window hears it after the stage does, so it can't begin one either.
task watch_for_more_fingers {
  window.on_pointerdown(event => if not event.is_primary { cancel() })
}

pub fn start(event: PointerEvent) {
  if event.button != 0 { return }
  @grip = Grip { pointer: event.id, x: event.x, y: event.y }
  game.aim_at(none)
}

pub fn drag(event: PointerEvent) {
  if @grip is some(grip) and grip.pointer == event.id {
    game.aim_at(direction_of(event.x - grip.x, event.y - grip.y))
  }
}

pub fn release(event: PointerEvent) {
  held = @grip else return
  if held.pointer != event.id { return }
  cancel()
  if direction_of(event.x - held.x, event.y - held.y) is some(direction) {
    game.play(:sway(direction))
  }
}

pub fn cancel() {
  @grip = none
  game.aim_at(none)
}
