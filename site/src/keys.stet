// Playing by keyboard.
import widgets/shortcuts { Command, Listener }
import ./hand
import ./shelf_focus

pub type Action =
  | nudge(x: Int, y: Int)
  | set_down
  | climb(shelves: Int)
  | swap
  | let_go
  | to_bench
  | undo
  | redo

// While the player is choosing a pot to swap with, these also work from a pot that has the focus.
pub const between_shelves: List<Command<Action>> = [
  Command { id: :climb(1), label: "The shelf above", keys: "pageup" },
  Command { id: :climb(-1), label: "The shelf below", keys: "pagedown" },
]

// These only work while the shelf has the focus, since the other controls need the same keys.
pub const on_shelf: List<Command<Action>> = [
  Command { id: :nudge(-10, 0), label: "Toward the fire", keys: "left" },
  Command { id: :nudge(10, 0), label: "Toward the flue", keys: "right" },
  Command { id: :nudge(0, -10), label: "Toward the back", keys: "up" },
  Command { id: :nudge(0, 10), label: "Toward the front", keys: "down" },
  Command { id: :set_down, label: "Pick up or set down", keys: "enter" },
] + between_shelves

pub const anywhere: List<Command<Action>> = [
  Command { id: :swap, label: "Swap it with a packed pot", keys: "s" },
  Command { id: :let_go, label: "Leave the pot as it was", keys: "escape" },
  Command { id: :to_bench, label: "Put it on the bench", keys: "backspace" },
  Command { id: :undo, label: "Undo", keys: "mod+z" },
  Command { id: :redo, label: "Redo", keys: "mod+shift+z" },
]

pub const all = on_shelf + anywhere

var listener = Listener()

pub fn press(event: KeyEvent, commands: [Command<Action>]) {
  chosen = @listener.press(event, commands) else return
  match chosen {
    :nudge(x, y) => hand.nudge(x, y)
    :set_down => hand.set_down()
    :climb(shelves) => hand.show_shelf(hand.shelf + shelves)
    :swap => shelf_focus.toggle_swap()
    :let_go => hand.let_go()
    :to_bench => hand.put_on_bench()
    :undo => hand.undo()
    :redo => hand.redo()
  }
}
