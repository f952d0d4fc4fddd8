// The question that's asked before a week ends with a neighbor's piece in trouble.
import widgets/dialog
import ../rules/warnings { Concern, Trouble, Warning }
import ../words { dollars }

table trouble_label(trouble: Trouble) -> Str {
  :spoiled  => "would spoil"
  :left_out => "due this week"
  :at_risk  => "at risk"
}

pub view FireQuestion(warning: Warning, on.answer: Bool) {
  will_pay = warning.owed > 0
  title = if will_pay { "Let the neighbors down?" } else { "Risk the neighbors’ pieces?" }

  <dialog.AlertDialog
    class="question"
    aria-label={title}
    aria-describedby="stakes"
    on.close={on.answer(false)}
  >
    <h2>{title}</h2>
    // The list can take the focus, so that the keys can scroll it.
    <ul class="bare-list" tabindex="0" aria-label="Pieces in trouble">
      for (concern, count) in warning.lines() key concern {
        <Line concern={concern} count={count}/>
      }
    </ul>
    <dl id="stakes">
      if will_pay {
        <div class="owed">
          <dt>"Owed if the forecast holds"</dt><dd>{dollars(warning.owed)}</dd>
        </div>
      }
      if warning.at_risk > 0 {
        <div>
          <dt>"At risk if the fire drifts"</dt>
          <dd>"{dollars(warning.at_risk)}{if will_pay { " more" } else { "" }}"</dd>
        </div>
      }
    </dl>
    <footer>
      <button autofocus on.click={on.answer(false)}>"Keep packing"</button>
      <button class="danger" on.click={on.answer(true)}>
        if will_pay { "Go ahead and pay" } else { "Fire anyway" }
      </button>
    </footer>
  </dialog.AlertDialog>
}

view Line(concern: Concern, count: Int) {
  name = concern.pot.name()
  place = if concern.shelf is some(shelf) { "shelf {shelf + 1}" } else { "the bench" }

  <li>
    <strong>"{concern.owner.label}: {count.with_noun(name, "{name}s")}"</strong>
    <span class="muted">"on {place}"</span>
    <span
      class="badge"
      class.warning={concern.trouble == :at_risk}
      class.danger={concern.trouble != :at_risk}
    >
      {trouble_label(concern.trouble)}
    </span>
    <span class="price">
      "{dollars(concern.compensation)}{if count > 1 { " each" } else { "" }}"
    </span>
  </li>
}
