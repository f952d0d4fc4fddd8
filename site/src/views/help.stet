import widgets/dialog
import widgets/shortcuts
import ../game
import ../hand
import ../keys
import ../rules/pots { Pot }
import ../rules/report { full_kiln, idle_wages }
import ../words { dollars }
import ./pottery { Portrait }

pub view Help(on.close) {
  action start_over() {
    skip if running

    if await dialog.confirm(
      "Start a new studio?",
      detail: "This one will be gone for good.",
      accept: "Start again",
      is_destructive: true,
    ) {
      hand.let_go()
      game.start_over()
      await on.close()
    }
  }

  <dialog.Dialog class="help" aria-label="How to play" on.close={on.close()}>
    <h2 tabindex="-1" autofocus>"How to play"</h2>
    <p>
      "Bring {full_kiln} fine or prize pots out of a single firing, in as few weeks as you can."
    </p>
    <Steps/>
    <GradeChart/>
    <details>
      <summary>"Keys"</summary>
      <shortcuts.Sheet commands={keys.all}/>
    </details>
    <footer>
      <button class="ghost" on.click={start_over()}>"New game"</button>
      <button class="primary" on.click={on.close()}>"Back to the kiln"</button>
    </footer>
  </dialog.Dialog>
}

view Steps() {
  <ol>
    <li>
      <strong>"Throw. "</strong>
      "Buy clay and glazes, and make what’s wanted. Any extras sell at half price."
    </li>
    <li>
      <strong>"Rent. "</strong>
      "Neighbors pay for your gaps, but their pots want the good heat too."
    </li>
    <li>
      <strong>"Pack. "</strong>
      "Click or drag pots onto the shelves. The tallest pot sets a shelf’s height, and lifts the "
      "shelves above it into cooler air."
    </li>
    <li>
      <strong>"Fire. "</strong>
      "The wood is paid for afterward, on credit if need be. Or leave the kiln empty, save up "
      "your pots, and earn {dollars(idle_wages)} from odd jobs."
    </li>
    <li>
      <strong>"Grow. "</strong>
      "Spend the profit on thinner shelves, better burners, more hands and a larger kiln."
    </li>
  </ol>
}

view GradeChart() {
  pot = Pot { form: :jug, glaze: :celadon }

  <figure>
    <ul class="bare-list">
      for leeways in [5, 3, 2, 0, -2, -3, -5] {
        heat = pot.glaze.ideal + leeways * pot.glaze.leeway
        grade = pot.glaze.grade_at(heat)
        <li>
          <span class="picture"><Portrait pot={pot} heat={heat}/></span>
          <small>"{heat}°"</small>
          <strong>{grade.label}</strong>
          <span>{dollars(pot.value(grade))}</span>
        </li>
      }
    </ul>
    <figcaption>
      "One {pot.name()} at seven heats. The whole fire drifts a little from its forecast, and a "
      "“?” on a pot warns that this could spoil it."
    </figcaption>
  </figure>
}
