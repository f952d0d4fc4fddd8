// The game in progress, which is saved after every move and shared by every tab.
import storage
import extra/undo { History }
import ./rules/equipment { Upgrade }
import ./rules/moves { Move, make_move_as_seen }
import ./rules/saves { read_save }
import ./rules/studio { Studio }
import ./rules/warnings { Harm }

live save =
  storage.slot("one-full-kiln", Studio(), from_text: read_save, on.outside_change: @history.clear())

// This is cleared when a week ends, so a settlement can never be undone, and it needs no limit.
pub var history = History<Studio>.new(max_steps: Size.largest())

pub live studio = @save.value
pub live is_save_unreadable = @save.is_unreadable

// The week's report if it ended now, with no drift.
pub live forecast = @studio.report_at(0)

// Returns false if the rules refuse the move, or another tab has changed what it would do.
pub fn play(move: Move) -> ignorable Bool {
  seen = copy @studio
  @save.read_again()
  before = copy @studio
  is_made = @save.change(it => make_move_as_seen(edit it, seen, move))
  if @studio != before { @history.record(before) }
  is_made
}

// A purchase goes ahead even if another tab has changed the game, so its harm is to the newest one.
pub fn buy(upgrade: Upgrade) -> Harm {
  @save.read_again()
  before = copy @studio
  play(:upgrade(upgrade))
  Harm(before, @studio)
}

pub fn step_back() {
  @save.read_again()
  var earlier = copy @studio
  if @history.undo(edit earlier) { @save.set(earlier) }
}

pub fn step_forward() {
  @save.read_again()
  var later = copy @studio
  if @history.redo(edit later) { @save.set(later) }
}

// Ends the week that the player has `seen`. Returns false if another tab has changed it since.
pub fn end_week(seen: Studio) -> Bool {
  seed = Random.below(Int.max_value())
  @history.clear()
  @save.change(it => {
    if it != seen { return false }
    it.end_week(seed)
    true
  })
}

pub fn start_over() {
  @history.clear()
  @save.set(Studio())
}
