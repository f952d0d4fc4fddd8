// Where the player buys clay and glazes, and makes stock.
import ../game
import ../rules/pots { Form, Glaze, Pot }
import ../rules/studio { Lack, bag_price, bag_weight, coats_in_jar }
import ../rules/week { craze_bonus }
import ../words { centimeters, dollars }
import ./pottery { Portrait }

var chosen = Pot { form: :bowl, glaze: :cobalt }

live market = game.studio.week.market

pub view WheelPanel() {
  <div class="wheel">
    <p id="market">
      <strong>{@market.craze.label}</strong>
      " sells for {craze_bonus}% more this week, and twice as many people want "
      <strong>"{@market.wanted.name}s"</strong>
      "."
    </p>
    <div class="choices" role="group" aria-label="Form">
      for form in Form.all { <FormChoice form={form}/> }
    </div>
    <div class="choices" role="group" aria-label="Glaze">
      for glaze in Glaze.all { <GlazeChoice glaze={glaze}/> }
    </div>
    <Supplies/>
    <ThrowButton/>
  </div>
}

view FormChoice(form: Form) {
  (made, buyers) = (game.studio.stock_of(form), @market.buyers(form))
  size = "{centimeters(2 * form.radius)} wide and {centimeters(form.height)} tall"

  <button
    class="plain choice form"
    aria-label={form.label}
    aria-pressed={@chosen.form == form}
    data-tip="{size}. You have {made}. Any beyond {buyers} in a firing go at half price."
    on.click={@chosen.form = form}
  >
    <span class="picture"><Portrait pot={Pot { ..@chosen, form }}/></span>
    <span>{form.label}</span>
    <small class.glut={made > buyers}>"You have {made}"</small>
    <small>"Market takes {buyers}"</small>
  </button>
}

view GlazeChoice(glaze: Glaze) {
  price = @market.price(Pot { ..@chosen, glaze }, :fine)

  <button
    class="plain choice glaze-{glaze.name}"
    aria-label={glaze.label}
    aria-pressed={@chosen.glaze == glaze}
    data-tip="A prize within {glaze.leeway}° of {glaze.ideal}°, and fine within {2 * glaze.leeway}°."
    on.click={@chosen.glaze = glaze}
  >
    <span class="swatch">{glaze.label}</span>
    <small>"{glaze.ideal}° · {dollars(price)}"</small>
  </button>
}

view Supplies() {
  (glaze, cash) = (@chosen.glaze, game.studio.cash())
  (coats, hours) = (game.studio.coats_of(glaze), game.studio.hours_left())

  <ul class="bare-list supplies">
    <li>
      <span>"Clay " <strong>"{game.studio.clay} kg"</strong></span>
      <button class="small" disabled={cash < bag_price} on.click={game.play(:buy_clay)}>
        "Buy {bag_weight} kg, {dollars(bag_price)}"
      </button>
    </li>
    <li>
      <span>"{glaze.label} " <strong>{coats.with_noun("coat", "coats")}</strong></span>
      <button
        class="small"
        disabled={cash < glaze.jar_price}
        on.click={game.play(:buy_glaze(@chosen.glaze))}
      >
        "Buy {coats_in_jar} coats, {dollars(glaze.jar_price)}"
      </button>
    </li>
    <li>
      <span>"Time " <strong>{hours.with_noun("hour", "hours")}</strong></span>
      <progress
        aria-label="Hours left this week"
        max={game.studio.crew.hours}
        value={hours}
      ></progress>
    </li>
  </ul>
}

view ThrowButton() {
  (form, lack) = (@chosen.form, game.studio.lack_for(@chosen))

  <button class="throw" disabled={lack is not none} on.click={game.play(:throw(@chosen))}>
    "Throw one {@chosen.name()}"
  </button>
  <p id="recipe" role="status">
    "Takes {form.clay} kg, a coat and {form.hours.with_noun("hour", "hours")}. "
    if lack is some(missing) {
      <strong>{remedy(missing)}</strong>
    } else {
      (fine, prize) = (@market.price(@chosen, :fine), @market.price(@chosen, :prize))
      <span>"Sells for {dollars(fine)}, or {dollars(prize)} as a prize."</span>
    }
  </p>
}

fn remedy(lack: Lack) -> Text {
  match lack {
    :no_clay => "Buy more clay first."
    :no_glaze => "Buy some {@chosen.glaze.name} first."
    :no_time => "There isn’t time for it this week."
  }
}
