// What the week would earn if it ended now, and the button that ends it.
import icons { Icon }
import ../game
import ../hand
import ../rules/outlook { Outlook }
import ../rules/pots { Grade }
import ../rules/studio { Studio }
import ../rules/warnings { Warning }
import ../words { dollars }
import ./accounts { Accounts }
import ./fire_question { FireQuestion }
import ./opening

live totals = game.forecast.totals()

// The game that the open question describes. A yes ends that week, and no other.
var asked_about: Studio? = none

pub live is_asking = @asked_about is not none

fn ask_or_end_week() {
  hand.let_go()
  seen = copy game.studio
  if Warning(seen).counts.is_empty() { end_week(seen) } else { @asked_about = seen }
}

fn answer(is_going_ahead: Bool) {
  seen = @asked_about.take() else return
  if is_going_ahead { end_week(seen) }
}

fn end_week(seen: Studio) {
  if not game.end_week(seen) { return }
  hand.show_shelf(0)
  opening.light_kiln()
}

pub view ForecastPanel() {
  wood = game.studio.kiln.chamber.wood

  <section class="panel" id="forecast" aria-label="Forecast">
    <div class="panel-heading">
      <h2>"Forecast"</h2>
      <small class="muted">"The fire may drift ±{game.studio.burner.drift}°"</small>
    </div>
    if game.forecast.was_fired() { <Tally/> }
    <Accounts totals={@totals}/>
    <label class="cover">
      "Rent covers {dollars(min(@totals.rent, wood))} of the {dollars(wood)} wood"
      <progress max={wood} value={@totals.rent}></progress>
    </label>
    if game.forecast.was_fired() {
      <button class="primary" on.click={ask_or_end_week()}>
        <Icon name={icons.flame}/>
        "Fire {@totals.pots.with_noun("pot", "pots")}"
      </button>
    } else {
      <button on.click={ask_or_end_week()}>"Let the week pass"</button>
    }
  </section>
  if @asked_about is some(seen) {
    <FireQuestion warning={Warning(seen)} on.answer={answer(value)}/>
  }
}

// The grades across all the shelves, since a tall pot can cool the ones that aren't in view.
view Tally() {
  live outlooks = game.forecast.lines
    .filter_map(line => line.fired)
    .map(fired => Outlook(fired.pot.glaze, fired.heat, game.studio.burner))

  <ul class="bare-list tally">
    for grade in reverse Grade.all {
      count = @outlooks.count(outlook => outlook.grade == grade)
      if count > 0 {
        <li class="badge" class.success={grade.is_good()} class.danger={not grade.is_good()}>
          "{count} {grade.name}"
        </li>
      }
    }
    at_risk = @outlooks.count(outlook => outlook.safety == :at_risk)
    if at_risk > 0 { <li class="badge warning">"{at_risk} at risk"</li> }
  </ul>
}
