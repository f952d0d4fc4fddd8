import json
import ./moves { Choice, as_moves }
import ./saves { history_in, saved_before_trust, saved_text }
import ./studio { Equipment, studio_with }

fn History.make(edit self, move: Move) { _ = @play(copy @studio, move) }

fn reloaded(history: History) -> History {
  history_in(saved_text(history)) else panic("A game that was played can be read.")
}

test "any moves are undone exactly, with a reload before each, and are redone exactly" (
  equipment: Equipment,
  choices: List<Choice>,
) {
  var history = History(studio_with(equipment, 9000)), earlier = List<Text>()
  for choice in choices {
    for move in as_moves(history.studio, choice) {
      before = copy history
      history.make(move)
      if history.studio != before.studio { earlier.push(saved_text(before)) }
    }
  }

  var here = copy history, elsewhere = copy history
  for saved in reverse earlier {
    elsewhere = reloaded(elsewhere)
    elsewhere.undo()
    here.undo()
    expect saved_text(elsewhere) == saved and saved_text(here) == saved
  }

  expect not elsewhere.can_undo()
  while here.can_redo() { here.redo() }
  expect saved_text(here) == saved_text(history)
}

test "a save from before there were steps loads, with nothing to undo" {
  saved = saved_before_trust.utf8_lossy()
  history = history_in(saved) else panic("It was refused.")
  expect history.studio == json.decode<Studio>(saved) and not history.can_undo()
}

test "steps that are damaged, or lead to another game, are dropped, and the game is kept" {
  var history = History(Studio())
  expect history.end_week(Studio(), 1)
  history.make(:buy_clay)
  (before, after) = each(
    (`"buy_clay"`, `"unpack"`),
    (`"buy_clay"`, `"no such move"`),
    (`"clay":10`, `"clay":-1`),
    (`"start":`, `"lost":`),
    (`"steps":`, `"lost":`),
    (`"start":`, "\"start\":{json.encode(Studio())},\"lost\":"),
  )
  expect reloaded(history).can_undo()
  damaged = history_in(saved_text(history).replace(before, after)) else panic("It was refused.")
  expect damaged.studio == history.studio and not damaged.can_undo()
}
