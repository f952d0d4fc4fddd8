// The firing, and then the opening of the kiln. The week has been settled and saved before this
// shows, so closing it or reloading changes nothing.
import widgets/dialog
import ../game
import ../rules/report { Line, Report }
import ../rules/trust { Reason, TrustChange }
import ../words { dollars, pot_title }
import ./accounts { Accounts }
import ./kiln_section { KilnSection }
import ./pottery { Portrait }

type Stage = closed | burning | open

var stage = Stage.closed

pub fn light_kiln() { @stage = :burning }

pub fn look_again() { @stage = :open }

task burn {
  run while @stage == :burning

  await sleep(2800ms)
  @stage = :open
}

pub view Opening() {
  if @stage == :closed { return }

  report = game.studio.last_report else return

  <dialog.AlertDialog class="opening" aria-label="Week {report.week}" on.close={@stage = :closed}>
    if @stage == :burning and report.was_fired() {
      <Burning report={report}/>
    } else {
      <Results report={report}/>
    }
  </dialog.AlertDialog>
}

view Burning(report: Report) {
  <div class="night">
    <h2>"Stoking through the night…"</h2>
    <KilnSection
      kiln={report.kiln}
      pots={Map.of(report.lines, line => (line.id, line.pot))}
      is_burning={true}
    />
    <button on.click={@stage = :open}>"Open the kiln"</button>
  </div>
}

view Results(report: Report) {
  <div class="results">
    <hgroup class.triumph={report.totals().is_full_kiln()}>
      <h2 tabindex="-1" autofocus>{headline(report)}</h2>
      <p id="summary">{summary(report)}</p>
      if game.studio.books.first_where(totals => totals.is_full_kiln())?.week == report.week {
        <p id="victory">
          "From six mugs to sixty in {report.week} weeks: you’ve won. The studio is yours to keep running."
        </p>
      }
    </hgroup>
    <TrustChanges changes={report.trust_changes}/>
    <div class="racks">
      for shelf in reverse 0..report.kiln.shelving.count {
        <Rack
          title="Shelf {shelf + 1}"
          lines={report.lines.filter(line => line.fired?.spot.shelf == shelf)}
        />
      }
      <Rack title="Not fired in time" lines={report.lines.filter(line => line.fired is none)}/>
    </div>
    <div class="reckoning">
      <Accounts totals={report.totals()}/>
      <button class="primary" on.click={@stage = :closed}>"On to week {report.week + 1}"</button>
    </div>
  </div>
}

fn headline(report: Report) -> Text {
  if report.totals().is_full_kiln() { return "One full kiln!" }
  if report.was_fired() { "The kiln is open" } else { "The kiln stayed cold" }
}

fn summary(report: Report) -> Text {
  if not report.was_fired() {
    return "You saved the wood, and spent week {report.week} on odd jobs."
  }

  (totals, drift) = (report.totals(), report.drift)
  ran = if drift == 0 {
    "just as forecast"
  } else {
    "{drift.abs()}° {if drift > 0 { "hot" } else { "cool" }}"
  }

  "The fire ran {ran}, and {totals.good_pots} of {totals.pots} came out fine or better."
}

table reason_text(reason: Reason) -> Str {
  :compensated => "you had to pay for their work"
  :all_prizes  => "all that you returned were prizes"
  :returned    => "you returned their work"
  :time_passed => "time has made them less wary"
  :neglected   => "you held none of their work"
}

view TrustChanges(changes: List<TrustChange>) {
  if changes.is_empty() { return }
  <div class="trust-changes">
    <h3>"Trust"</h3>
    <ul class="bare-list">
      for index, change in changes key index {
        <li>
          <strong class={if change.to > change.from { "gain" } else { "loss" }}>
            "{change.neighbor.label} {change.from} → {change.to}"
          </strong>
          ": {reason_text(change.reason)}"
        </li>
      }
    </ul>
  </div>
}

view Rack(title: Str, lines: List<Line>) {
  if lines.is_empty() { return }
  <h3>{title}</h3>
  <ul class="bare-list rack">
    for index, line in lines.sorted_by(line => line.fired?.spot.x else 0) {
      <li style.animation-delay="{45 * index}ms"><Piece line={line}/></li>
    }
  </ul>
}

view Piece(line: Line) {
  <span class="stand"><Portrait pot={line.pot} heat={line.fired?.heat}/></span>
  <small>{pot_title(line.pot, none)}</small>
  <small>"best at {line.pot.glaze.ideal}°"</small>
  if line.fired is some(fired) {
    <span class="grade grade-{fired.grade().name}">"{fired.grade().label} {fired.heat}°"</span>
  }
  <strong class.loss={line.amount < 0}>{dollars(line.amount)}</strong>
  <small>
    match line.fate {
      :sold => "sold"
      :half_price => "half price"
      :scrapped => "scrapped"
      :returned(owner) => "back to {owner.label}"
      :compensated(owner) => "paid to {owner.label}"
    }
  </small>
}
