// The game in progress, which is saved after every move.
import storage
import ./rules/moves { Move, make_move }
import ./rules/studio { Studio }

live save = storage.slot("one-full-kiln", Studio())

pub live studio = @save.value

// Returns false if the rules refuse the move.
pub fn play(move: Move) -> ignorable Bool { @save.change(it => make_move(edit it, move)) }

// Ends the week that the player has `seen`. Returns false if another tab has changed it since.
pub fn end_week(seen: Studio) -> Bool {
  seed = Random.below(Int.max_value())
  @save.change(it => {
    if it != seen { return false }
    it.end_week(seed)
    true
  })
}
