// The keyboard.
import widgets/shortcuts { Command }
import ./game

pub type Order = play(game.Step) | remove | stop_removing

pub const commands: List<Command<Order>> = [
  Command { id: :play(:sway(:back)), label: "Sway back", keys: "up" },
  Command { id: :play(:sway(:front)), label: "Sway front", keys: "down" },
  Command { id: :play(:sway(:left)), label: "Sway left", keys: "left" },
  Command { id: :play(:sway(:right)), label: "Sway right", keys: "right" },
  Command { id: :play(:undo), label: "Undo", keys: "z" },
  Command { id: :play(:redo), label: "Redo", keys: "y" },
  Command { id: :play(:cut), label: "Cut", keys: "x" },
  Command { id: :remove, label: "Remove", keys: "d" },
  Command { id: :stop_removing, label: "Stop removing", keys: "escape" },
  Command { id: :play(:restart), label: "Restart", keys: "r" },
  Command { id: :play(:hint), label: "Hint", keys: "h" },
]

var listener = shortcuts.Listener()

pub fn press(event: KeyEvent) {
  order = @listener.press(event, commands) else return
  match order {
    // Every sway counts toward the score, so a key that's held down makes only one.
    :play(:sway(_)) if event.repeat => {}
    :play(step) => game.play(step)
    :remove => if not event.repeat { game.toggle_removing() }
    :stop_removing => game.stop_removing()
  }
}
