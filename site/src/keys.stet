// Playing by keyboard.
import widgets/shortcuts { Command, Listener }
import ./game
import ./hand

pub type Action =
  | nudge(x: Int, y: Int)
  | set_down
  | climb(shelves: Int)
  | let_go
  | to_bench
  | undo
  | redo

// These only work while the shelf has the focus, since the other controls need the same keys.
pub const on_shelf: List<Command<Action>> = [
  Command { id: :nudge(-10, 0), label: "Toward the fire", keys: "left" },
  Command { id: :nudge(10, 0), label: "Toward the flue", keys: "right" },
  Command { id: :nudge(0, -10), label: "Toward the back", keys: "up" },
  Command { id: :nudge(0, 10), label: "Toward the front", keys: "down" },
  Command { id: :set_down, label: "Pick up or set down", keys: "enter" },
  Command { id: :climb(1), label: "The shelf above", keys: "pageup" },
  Command { id: :climb(-1), label: "The shelf below", keys: "pagedown" },
]

pub const anywhere: List<Command<Action>> = [
  Command { id: :let_go, label: "Leave the pot as it was", keys: "escape" },
  Command { id: :to_bench, label: "Put it on the bench", keys: "backspace" },
  Command { id: :undo, label: "Undo", keys: "mod+z" },
  Command { id: :redo, label: "Redo", keys: "mod+shift+z" },
]

pub const all = on_shelf + anywhere

var listener = Listener()

pub fn press(event: KeyEvent, commands: [Command<Action>]) {
  chosen = @listener.press(event, commands) else return
  match chosen {
    :nudge(x, y) => hand.nudge(x, y)
    :set_down => hand.set_down()
    :climb(shelves) => hand.show_shelf(hand.shelf + shelves)
    :let_go => hand.let_go()
    :to_bench => hand.put_on_bench()
    :undo => hand.undo()
    :redo => hand.redo()
  }
}

// Picks a pot up and holds it over the shelf, ready for the arrow keys.
pub fn pick_up(id: Int) {
  hand.pick_up(id)
  hand.nudge(0, 0)
  Window.focus("shelf")
}
