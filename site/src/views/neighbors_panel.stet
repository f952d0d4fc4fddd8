// This week's offers, and the promises that the studio has still to keep.
import ../game
import ../rules/bench { Pile, promises }
import ../rules/ledger { Terms }
import ../rules/pots { Pot }
import ../rules/warnings { safety_of }
import ../rules/week { Offer }
import ../words { centimeters, dollars, due_text }
import ./pottery { Portrait }
import ./trust_list { TrustList }

pub view NeighborsPanel() {
  live offers = game.studio.week.offers
  live promised = promises(game.studio)

  <p class="muted note">
    "Return a piece fine or better, and its owner pays the rent. "
    "Spoil it or miss its week, and you pay them."
  </p>

  // When a button goes, its offer takes the focus, or the list does if the offer has gone too.
  <ul class="bare-list" tabindex="-1">
    for offer in @offers key offer.terms.owner {
      <li class="offer" tabindex="-1">
        <Deal pot={offer.pot} count={offer.count} terms={offer.terms}/>
        // The rest of an offer gets a new button, so that a double press doesn't take that too.
        <Taking key={(game.studio.week.number, offer)} offer={offer}/>
      </li>
    }
    for pile in @promised key (pile.pot, pile.terms) { <Promise pile={pile}/> }
  </ul>
  if @offers.is_empty() {
    <p class="muted note">
      "Nobody {if @promised.is_empty() { "" } else { "else " }}is asking this week."
    </p>
  }
  <TrustList/>
}

view Taking(offer: Offer) {
  var count = offer.count

  owner = offer.terms.owner

  <div class="taking">
    if offer.count > 1 {
      <select aria-label="Pieces to take from {owner.label}" value={edit @count}>
        for choice in 1..=offer.count {
          <option value="{choice}">
            {if choice == offer.count { "All {choice}" } else { "{choice} of {offer.count}" }}
          </option>
        }
      </select>
    }
    <button class="small" on.click={game.play(:accept(owner, @count))}>
      "Rent to {owner.label} for {dollars(@count * offer.terms.fee)}"
    </button>
  </div>
}

view Promise(pile: Pile) {
  terms = pile.terms else return
  packed = pile.ids.filter_map(id => safety_of(game.studio, id))
  spoiled = packed.count(safety => safety == :spoiled)
  at_risk = packed.count(safety => safety == :at_risk)

  <li class="promise">
    <Deal pot={pile.pot} count={pile.ids.size} terms={terms}/>
    <p class="progress" class.done={packed.count(safety => safety == :safe) == pile.ids.size}>
      "Agreed: {packed.size} of {pile.ids.size} in the kiln"
      if spoiled > 0 { ", " <span>"{spoiled} would spoil"</span> }
      if at_risk > 0 { ", " <span>"{at_risk} at risk"</span> }
    </p>
  </li>
}

view Deal(pot: Pot, count: Int, terms: Terms) {
  due = due_text(terms, game.studio.week.number)

  <span class="picture"><Portrait pot={pot}/></span>
  <div class="deal">
    <h3>"{terms.owner.label}: {count.with_noun(pot.name(), "{pot.name()}s")}"</h3>
    <p class="muted">
      "{centimeters(2 * pot.form.radius)} wide, {centimeters(pot.form.height)} tall"
    </p>
    <p>"Fire at {pot.glaze.ideal}°, {due}"</p>
    <p>"{dollars(terms.fee)} each, or you owe {dollars(terms.compensation)}"</p>
  </div>
}
