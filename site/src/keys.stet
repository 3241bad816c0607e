// The keyboard.
import widgets/shortcuts { Command }
import ./game
import ./rules/hoop { Direction }

pub type Order = sway(Direction) | undo | redo | cut | remove | stop_removing | restart | hint

pub const commands: List<Command<Order>> = [
  Command { id: :sway(:back), label: "Sway back", keys: "up" },
  Command { id: :sway(:front), label: "Sway front", keys: "down" },
  Command { id: :sway(:left), label: "Sway left", keys: "left" },
  Command { id: :sway(:right), label: "Sway right", keys: "right" },
  Command { id: :undo, label: "Undo", keys: "z" },
  Command { id: :redo, label: "Redo", keys: "y" },
  Command { id: :cut, label: "Cut", keys: "x" },
  Command { id: :remove, label: "Remove", keys: "d" },
  Command { id: :stop_removing, label: "Stop removing", keys: "escape" },
  Command { id: :restart, label: "Restart", keys: "r" },
  Command { id: :hint, label: "Hint", keys: "h" },
]

var listener = shortcuts.Listener()

pub fn press(event: KeyEvent) {
  order = @listener.press(event, commands) else return
  match order {
    // Every sway counts toward the score, so a key that's held down makes only one.
    :sway(direction) => if not event.repeat { game.sway(direction) }
    :undo => game.undo()
    :redo => game.redo()
    :cut => game.cut()
    :remove => if not event.repeat { game.toggle_removing() }
    :stop_removing => game.stop_removing()
    :restart => game.restart()
    :hint => game.ask_for_hint()
  }
}
