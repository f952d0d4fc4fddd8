// What the hand does that also moves the focus to the shelf, so that the keys can go on from there.
// Clicks and keys both come here.
import ./hand

// Picks a pot up and holds it over the shelf, ready for the arrow keys.
pub fn pick_up(id: Int) {
  hand.pick_up(id)
  hand.nudge(0, 0)
  Window.focus("shelf")
}

// From the shelf, Tab leads to the pots that can be chosen.
pub fn toggle_swap() {
  if not hand.can_swap { return }
  hand.toggle_swap()
  Window.focus("shelf")
}

// Picks up a packed pot, unless the player is choosing one to swap with.
pub fn choose(id: Int) {
  if not hand.is_choosing { return pick_up(id) }
  hand.swap_with(id)

  // The pot that had the focus has moved, perhaps out of sight.
  if not hand.is_choosing { Window.focus("shelf") }
}
