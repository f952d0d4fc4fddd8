// What the week would earn if it ended now, and the button that ends it.
import icons { Icon }
import widgets/dialog
import ../game
import ../hand
import ../rules/outlook { Outlook }
import ../rules/pots { Grade }
import ../words { dollars }
import ./accounts { Accounts }
import ./opening

live forecast = game.studio.report_at(0)
live totals = @forecast.totals()
live let_down = @forecast.lines.count(line => line.fate is :compensated(_))

action end_week() {
  skip if running

  hand.let_go()
  seen = copy game.studio
  if @let_down > 0 and not await confirm_compensation() { return }
  if not game.end_week(seen) { return }
  hand.show_shelf(0)
  opening.light_kiln()
}

fn confirm_compensation() -> Bool {
  await dialog.confirm(
    "Let the neighbors down?",
    detail: "{@let_down} of their pieces would be spoiled or left unfired, and you’d owe {dollars(-@totals.compensation)}.",
    accept: "Go ahead and pay",
    decline: "Keep packing",
    is_destructive: true,
  )
}

pub view ForecastPanel() {
  wood = game.studio.kiln.chamber.wood

  <section class="panel" id="forecast" aria-label="Forecast">
    <div class="panel-heading">
      <h2>"Forecast"</h2>
      <small class="muted">"The fire may drift ±{game.studio.burner.drift}°"</small>
    </div>
    if @forecast.was_fired() { <Tally/> }
    <Accounts totals={@totals}/>
    <label class="cover">
      "Rent covers {dollars(min(@totals.rent, wood))} of the {dollars(wood)} wood"
      <progress max={wood} value={@totals.rent}></progress>
    </label>
    if @forecast.was_fired() {
      <button class="primary" on.click={end_week()}>
        <Icon name={icons.flame}/>
        "Fire {@totals.pots.with_noun("pot", "pots")}"
      </button>
    } else {
      <button on.click={end_week()}>"Let the week pass"</button>
    }
  </section>
}

// The grades across all the shelves, since a tall pot can cool the ones that aren't in view.
view Tally() {
  live outlooks = @forecast.lines
    .filter_map(line => line.fired)
    .map(fired => Outlook(fired.pot.glaze, fired.heat, game.studio.burner))

  <ul class="bare-list tally">
    for grade in reverse Grade.all {
      count = @outlooks.count(outlook => outlook.grade == grade)
      if count > 0 {
        <li class="badge" class.success={grade.is_good()} class.danger={not grade.is_good()}>
          "{count} {grade.name}"
        </li>
      }
    }
    at_risk = @outlooks.count(outlook => outlook.is_at_risk)
    if at_risk > 0 { <li class="badge warning">"{at_risk} at risk"</li> }
  </ul>
}
