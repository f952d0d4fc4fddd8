// The game in progress, which is saved after every move and shared by every tab.
import storage
import ./rules/apprentice { Leftovers }
import ./rules/equipment { Upgrade }
import ./rules/history { History }
import ./rules/moves { Move }
import ./rules/saves { Save, read_save }
import ./rules/studio { Studio }
import ./rules/warnings { Harm }

live save = storage.slot("one-full-kiln", Save.whole(History(Studio())), from_text: read_save)

pub live studio = @save.value.history().studio
pub live can_undo = @save.value.history().can_undo()
pub live can_redo = @save.value.history().can_redo()
pub live is_save_unreadable = @save.is_unreadable

// The week's report if it ended now, with no drift.
pub live forecast = @studio.report_at(0)

// Returns false if the rules refuse the move, or another tab has changed what it would do.
pub fn play(move: Move) -> ignorable Bool {
  seen = copy @studio
  change(it => it.play(seen, move))
}

// A purchase goes ahead even if another tab has changed the game, so its harm is to the newest one.
pub fn buy(upgrade: Upgrade) -> Harm {
  @save.read_again()
  before = copy @studio
  play(:upgrade(upgrade))
  Harm(before, @studio)
}

// Returns none if another tab has changed the game, since the apprentice then packs nothing.
pub fn ask_apprentice() -> Leftovers? {
  begun = copy @studio.kiln
  if play(:pack_the_rest) { Leftovers(begun, @studio) } else { none }
}

// Whether no other tab has changed the game, even while this one was asleep.
pub fn is_still(seen: Studio) -> Bool {
  @save.read_again()
  @studio == seen
}

pub fn undo() { change(it => it.undo()) }

pub fn redo() { change(it => it.redo()) }

// Ends the week that the player has `seen`. Returns false if another tab has changed it since.
pub fn end_week(seen: Studio) -> Bool {
  seed = Random.below(Int.max_value())
  change(it => it.end_week(seen, seed))
}

pub fn start_over() {
  @save.read_again()
  @save.set(:whole(@save.value.history().started_over()))
}

// Each change tries for a whole save. If there's no room, only this tab has the steps.
fn change<R: Owned>(make_change: pure fn(edit History) -> R) -> R {
  answer = @save.change(it => {
    if it is :game_alone(history) { it = :whole(history) }
    make_change(edit it.history())
  })

  if @save.has_failed { @save.change(it => it = :game_alone(copy it.history())) }
  answer
}
