// The game in progress, which is saved after every move.
import storage
import ./rules/moves { Move, make_move }
import ./rules/studio { Studio }

live save = storage.slot("one-full-kiln", Studio())

pub live studio = @save.value

// Returns false if the rules refuse the move.
pub fn play(move: Move) -> ignorable Bool { @save.change(it => make_move(edit it, move)) }
