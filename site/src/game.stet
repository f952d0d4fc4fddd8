// The game in progress, which is saved after every move and shared by every tab.
import storage
import ./rules/equipment { Upgrade }
import ./rules/history { History }
import ./rules/moves { Move }
import ./rules/saves { read_history }
import ./rules/studio { Studio }
import ./rules/warnings { Harm }

live save = storage.slot("one-full-kiln", History(Studio()), from_text: read_history)

pub live studio = @save.value.studio
pub live can_undo = @save.value.can_undo()
pub live can_redo = @save.value.can_redo()
pub live is_save_unreadable = @save.is_unreadable

// The week's report if it ended now, with no drift.
pub live forecast = @studio.report_at(0)

// Returns false if the rules refuse the move, or another tab has changed what it would do.
pub fn play(move: Move) -> ignorable Bool {
  seen = copy @studio
  change(it => it.play(seen, move))
}

// A purchase goes ahead even if another tab has changed the game, so its harm is to the newest one.
pub fn buy(upgrade: Upgrade) -> Harm {
  @save.read_again()
  before = copy @studio
  play(:upgrade(upgrade))
  Harm(before, @studio)
}

// Whether no other tab has changed the game, even while this one was asleep.
pub fn is_still(seen: Studio) -> Bool {
  @save.read_again()
  @studio == seen
}

pub fn undo() { change(it => it.undo()) }

pub fn redo() { change(it => it.redo()) }

// Ends the week that the player has `seen`. Returns false if another tab has changed it since.
pub fn end_week(seen: Studio) -> Bool {
  seed = Random.below(Int.max_value())
  change(it => it.end_week(seen, seed))
}

pub fn start_over() {
  @save.read_again()
  @save.set(@save.value.started_over())
}

// If there's no room for the steps, the game is saved alone, and only this tab has them.
fn change<R: Owned>(make_change: pure fn(edit History) -> R) -> R {
  answer = @save.change(it => {
    it.set_saves_past(true)
    make_change(edit it)
  })

  if @save.has_failed { @save.change(it => it.set_saves_past(false)) }
  answer
}
