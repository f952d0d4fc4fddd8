// The line under the shelf, which says what would become of the pot in hand.
import ../game
import ../hand
import ../rules/packing { Landing }
import ../rules/pots { Pot }
import ../words { outlook_text, pot_title }

pub view HandBar() {
  <div class="hand-bar">
    <p id="advice" role="status">
      if hand.held is some(id) and hand.pot is some(pot) {
        <strong>
          "{pot_title(pot, game.studio.ledger.terms(id))}, best at {pot.glaze.ideal}°. "
        </strong>
        {advice(pot, hand.landing)}
      } else {
        "Pick a pot from the bench, and stand it where the heat suits its glaze."
      }
    </p>
    if hand.pot is not none {
      <button class="small" on.click={hand.put_on_bench()}>"Back to the bench"</button>
    }
  </div>
}

fn advice(pot: Pot, landing: Landing?) -> Text {
  found = landing else return "Stand its center in the lit band."
  match found.misfit {
    some(:too_tall) => "Too tall: the stack would hit the roof. Try it beside other tall pots."
    some(_) => "There’s no room for it here."
    none => "Here it’s {outlook_text(pot, hand.outlook_at(pot, found.placed.spot))}."
  }
}
