// How a game is saved, and how it's read back, though it may be damaged or written by hand.
import format { Flat }
import json { Json }
import ./history { History, Past }
import ./studio { Studio }

// No game reaches a billion of anything, and no number below that can overflow in a lifetime's
// play.
const most_digits = 9

// What a tab gives the browser to keep. The tab has all of its history either way, but
// `game_alone` is written without the steps, for a browser that has no room for them.
pub type Save = whole(History) | game_alone(History)

pub fn Save.history(self) -> edit History {
  match edit self {
    :whole(history) | :game_alone(history) => history
  }
}

// The studio's fields are at the top, so a save from before there were steps is one of these too.
pub data Written { studio: Flat<Studio>, restarts: Int = 0, past: Past? = none }
pub Written is Json { omits_defaults = true }

pub Save is StandIn {
  fn stand_in(self) -> Written {
    history = @history()
    past = if self is :whole(_) { copy history.past } else { none }
    Written { studio: Flat(history.studio), restarts: history.restarts, past }
  }

  // `read_save` checks the past. Doing so here would make every move part of the saved type.
  fn from_stand_in(take written: Written) -> Save? {
    :whole(History.unchecked(written.studio.value, written.restarts, written.past))
  }
}

// Returns none if the game breaks one of Studio's claims, or has a number that's too large. If only
// its steps are damaged, the game is kept without them.
pub fn read_save(text: Str) -> Save? {
  claim if result is some(save) { save.history().is_sound() }

  if has_huge_number(text) { return none }
  var save = json.try_decode<Save>(text) else Save.whole(History(try json.try_decode<Studio>(text)))
  save.history().check_past()
  save
}

// This looks at the text, so that it covers every field, including those that are added later.
fn has_huge_number(text: Str) -> Bool {
  var digits = 0
  for byte in text.bytes {
    digits = if byte.is_digit() { digits + 1 } else { 0 }
    if digits > most_digits { return true }
  }

  false
}
