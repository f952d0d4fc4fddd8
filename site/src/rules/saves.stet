// Reading a saved game, which may have been damaged or written by hand.
import json
import ./history { History }
import ./studio { Studio }

// No game reaches a billion of anything, and no number below that can overflow in a lifetime's
// play.
const most_digits = 9

// Returns none if the game breaks one of Studio's claims, or has a number that's too large.
pub fn read_save(text: Str) -> Studio? {
  if has_huge_number(text) { return none }
  json.try_decode<Studio>(text)
}

// If only its steps are damaged, the game is kept without them.
pub fn read_history(text: Str) -> History? {
  claim if result is some(history) { history.is_sound() }

  if has_huge_number(text) { return none }
  var history = json.try_decode<History>(text) else History(try read_save(text))
  history.check_past()
  history
}

// This looks at the text, so that it covers every field, including those that are added later.
fn has_huge_number(text: Str) -> Bool {
  var digits = 0
  for byte in text.bytes {
    digits = if byte.is_digit() { digits + 1 } else { 0 }
    if digits > most_digits { return true }
  }

  false
}
