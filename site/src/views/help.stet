import widgets/dialog
import widgets/shortcuts
import ../game
import ../hand
import ../keys
import ../rules/pots { Pot }
import ../rules/report { full_kiln, idle_wages }
import ../words { dollars }
import ./pottery { Portrait }

pub view Help(on.close) {
  action start_over() {
    skip if running

    if await dialog.confirm(
      "Start a new studio?",
      detail: "This one will be gone for good.",
      accept: "Start again",
      is_destructive: true,
    ) {
      hand.let_go()
      game.start_over()
      await on.close()
    }
  }

  <dialog.Dialog class="help" aria-label="How to play" on.close={on.close()}>
    <h2 tabindex="-1" autofocus>"How to play"</h2>
    <p>
      "Bring {full_kiln} fine or prize pots out of a single firing, in as few weeks as you can."
    </p>
    <Steps/>
    <GradeChart/>
    <details id="swap-rules">
      <summary>"Swapping two pots"</summary>
      <SwapRules/>
    </details>
    <details id="trust-rules">
      <summary>"Trust and offers"</summary>
      <TrustRules/>
    </details>
    <details>
      <summary>"Keys"</summary>
      <shortcuts.Sheet commands={keys.all}/>
    </details>
    <footer>
      <button class="ghost" on.click={start_over()}>"New game"</button>
      <button class="primary" on.click={on.close()}>"Back to the kiln"</button>
    </footer>
  </dialog.Dialog>
}

view Steps() {
  <ol>
    <li>
      <strong>"Throw. "</strong>
      "Buy clay and glazes, and make what’s wanted. Any extras sell at half price."
    </li>
    <li>
      <strong>"Rent. "</strong>
      "Neighbors pay for your gaps, but their pots want the good heat too. Take some or all of an "
      "offer. Those who trust you pay more, and those you let down may stop calling."
    </li>
    <li>
      <strong>"Pack. "</strong>
      "Click or drag pots onto the shelves. The tallest pot sets a shelf’s height, and lifts the "
      "shelves above it into cooler air. Swap has the pot in your hand trade places with another. "
      "To drag by touch, first rest a finger on the pot."
    </li>
    <li>
      <strong>"Fire. "</strong>
      "The wood is paid for afterward, on credit if need be. Or leave the kiln empty, save up "
      "your pots, and earn {dollars(idle_wages)} from odd jobs."
    </li>
    <li>
      <strong>"Grow. "</strong>
      "Spend the profit on thinner shelves, better burners, more hands and a larger kiln."
    </li>
  </ol>
}

view SwapRules() {
  <p>
    "Hold a pot, press Swap, and choose a packed pot on any shelf. Each takes exactly the other’s "
    "place, so if yours came from the bench, the other goes there. It’s free, and Undo takes it "
    "back. To go on packing instead, press Swap again."
  </p>
  <p>
    "Nothing slides to make room, so a swap is refused if a pot would overlap another, hang over "
    "the edge, or lift the stack into the roof."
  </p>
  <p>
    "By keys, press S, change shelves with Page Up and Page Down, Tab to the other pot, and press "
    "Enter."
  </p>
}

view TrustRules() {
  <p>
    "Each neighbor’s trust runs from 0 to 10, and starts at 5. They’re wary at 0 to 2, friendly at "
    "3 to 7, and loyal at 8 to 10. When a week ends, fired or not, the first of these that fits "
    "applies. It goes by the pieces settled that week, and their real grades."
  </p>
  <ol>
    <li>"You had to pay for any piece of theirs: down 3, however many."</li>
    <li>"You returned some, and all of those were prizes: up 2."</li>
    <li>"You returned some: up 1 if their trust is below 7, and otherwise no change."</li>
    <li>"They’re wary: up 1."</li>
    <li>"They’re loyal, and you hold no piece of theirs: down 1."</li>
    <li>"Otherwise, no change."</li>
  </ol>
  <p>
    "The next week’s offers go by the new trust. A wary neighbor makes none. Every loyal one calls, "
    "and waits a week longer: until next week, or the week after. Up to three friendly ones call "
    "too, and one more with each larger kiln. A fee moves by 10% for each point above or below 5, "
    "to the nearest dollar. Terms that you’ve agreed to never change."
  </p>
  <p>
    "If you take part of an offer, the rest stay on offer until the week ends, and you owe nothing "
    "for them."
  </p>
}

view GradeChart() {
  pot = Pot { form: :jug, glaze: :celadon }

  <figure>
    <ul class="bare-list">
      for leeways in [5, 3, 2, 0, -2, -3, -5] {
        heat = pot.glaze.ideal + leeways * pot.glaze.leeway
        grade = pot.glaze.grade_at(heat)
        <li>
          <span class="picture"><Portrait pot={pot} heat={heat}/></span>
          <small>"{heat}°"</small>
          <strong>{grade.label}</strong>
          <span>{dollars(pot.value(grade))}</span>
        </li>
      }
    </ul>
    <figcaption>
      "One {pot.name()} at seven heats. The whole fire drifts a little from its forecast, and a "
      "“?” on a pot warns that this could spoil it."
    </figcaption>
  </figure>
}
