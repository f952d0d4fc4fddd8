// The line under the shelf, which says what would become of the pot in hand, or what to do next.
import ../game
import ../hand
import ../rules/bench { on_bench }
import ../rules/kiln { Misfit }
import ../rules/packing { Landing }
import ../rules/pots { Pot }
import ../rules/studio { bag_price }
import ../shelf_focus
import ../words { outlook_text, pot_title }

pub view HandBar() {
  <div class="hand-bar">
    <p id="advice" role="status">
      if hand.held is some(id) and hand.pot is some(pot) {
        <strong>
          "{pot_title(pot, game.studio.ledger.terms(id))}, best at {pot.glaze.ideal}°. "
        </strong>
        if hand.is_choosing {
          {swap_advice(hand.refusal?.1)}
          if hand.band_heat is none { " A swap may move this shelf, and change its heat." }
        } else {
          {advice(pot, hand.landing)}
        }
      } else {
        {next_step()}
      }
    </p>
    if hand.pot is not none {
      <div class="choices">
        <button
          class="small"
          aria-pressed={hand.is_choosing}
          disabled={not hand.can_swap}
          on.click={shelf_focus.toggle_swap()}
        >
          "Swap"
        </button>
        <button class="small" on.click={hand.put_on_bench()}>"Back to the bench"</button>
      </div>
    }
  </div>
}

// The most useful thing to say while the player's hands are empty.
fn next_step() -> Text {
  studio = game.studio
  if studio.pots.is_empty() and studio.cash() < bag_price {
    if studio.week.offers.is_empty() { return "Money is short. Let a week pass on odd jobs." }
    return "Money is short. Fire the neighbors’ pots for rent, or let a week pass on odd jobs."
  }

  if studio.pots.is_empty() {
    return "The wind has moved the hot spot. Throw pots to suit this week’s heat."
  }

  if studio.kiln.load.is_empty() {
    return "Pick a pot from the bench, and stand it where the heat suits its glaze."
  }

  if not on_bench(studio).is_empty() {
    return "The tallest pot sets a shelf’s height, so keep tall pots together."
  }

  if not studio.week.offers.is_empty() {
    return "The wood costs the same full or empty. Throw more pots, or rent the gaps to a neighbor."
  }

  "Everything is packed. Move any pot that you’re unsure of, and light the fire."
}

table swap_advice(misfit: Misfit?) -> Str {
  none             => "Choose a packed pot to swap it with, on any shelf."
  some(:off_shelf) => "Can’t swap: a pot would hang over the edge. Choose another."
  some(:overlaps)  => "Can’t swap: two pots would overlap. Choose another."
  some(:too_tall)  => "Can’t swap: the stack would hit the roof. Choose another."
}

fn advice(pot: Pot, landing: Landing?) -> Text {
  found = landing else return "Stand its center in the lit band."
  match found.misfit {
    some(:too_tall) => "Too tall: the stack would hit the roof. Try it beside other tall pots."
    some(_) => "There’s no room for it here."
    none => "Here it’s {outlook_text(pot, hand.outlook_at(pot, found.placed.spot))}."
  }
}
