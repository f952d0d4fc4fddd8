import widgets/toasts
import ../game
import ../hand
import ../rules/apprentice { Leftovers }
import ../rules/bench { Pile, piles }
import ../shelf_focus
import ../words { due_text, pot_title }
import ./pot_drag
import ./pottery { Portrait }

fn ask_apprentice() {
  hand.let_go()
  if game.ask_apprentice() is some(left) and left.pots > 0 { toasts.show(leftovers_text(left)) }
}

fn leftovers_text(left: Leftovers) -> Text {
  var message = "Your apprentice found no safe place for {left.pots.with_noun("pot", "pots")}."
  if left.due > 0 {
    pieces = left.due.with_noun("piece that’s", "pieces that are")
    message += " That leaves out {pieces} due this week."
  }

  if left.needs_lifting {
    message += " They won’t lift pots that were already packed."
    message += " Unpack the upper shelves, and ask again."
  }

  message
}

pub view BenchPanel() {
  live waiting = piles(game.studio)

  <section class="panel" id="bench" aria-label="Bench">
    <div class="panel-heading">
      <h2>"On the bench"</h2>
      if game.studio.crew != :alone {
        <button class="small" disabled={@waiting.is_empty()} on.click={ask_apprentice()}>
          "Apprentice, pack these"
        </button>
      }
      <button
        class="small ghost"
        disabled={game.studio.kiln.load.is_empty()}
        on.click={game.play(:unpack)}
      >
        "Unpack all"
      </button>
    </div>
    if @waiting.is_empty() {
      <p class="muted bare">
        "The bench is bare. Throw more pots, or rent the gaps to a neighbor."
      </p>
    } else {
      <ul class="bare-list piles">
        for pile in @waiting key (pile.pot, pile.terms) {
          <li><PileButton pile={pile}/></li>
        }
      </ul>
    }
  </section>
}

view PileButton(pile: Pile) {
  live is_held = hand.held is some(id) and pile.ids.has(id)

  <button
    class="plain pile"
    aria-label="{pot_title(pile.pot, pile.terms)}, {pile.ids.size} on the bench"
    aria-description={pile.terms.map(terms => "Due {due_text(terms, game.studio.week.number)}")}
    aria-pressed={@is_held}
    on.pointerdown={pot_drag.press(pile.ids[0], event)}
    on.touchmove={if pot_drag.is_dragging { event.prevent_default() }}
    on.click={
      if @is_held { return hand.let_go() }
      is_by_key = event.click_count == 0
      if is_by_key { shelf_focus.pick_up(pile.ids[0]) } else { hand.pick_up(pile.ids[0]) }
    }
  >
    <span class="stand">
      <Portrait pot={pile.pot}/>
      if pile.ids.size > 1 { <span class="count">"×{pile.ids.size}"</span> }
    </span>
    <span class="name">{pot_title(pile.pot, none)}</span>
    if pile.terms is some(terms) {
      is_due = terms.due == game.studio.week.number
      <small class="owner" class.due={is_due}>
        "{terms.owner.label}’s{if is_due { ", due" } else { "" }}"
      </small>
      <small class.due={is_due}>{due_text(terms, game.studio.week.number)}</small>
    } else {
      <small>"{pile.pot.glaze.ideal}°"</small>
    }
  </button>
}
