import icons { Icon }
import widgets/toasts
import ../game
import ../hand
import ../rules/equipment { Upgrade }
import ../rules/warnings { Harm }
import ../words { centimeters, dollars }

action buy(upgrade: Upgrade) {
  restart if running

  harm = game.buy(upgrade)
  if harm.pots == 0 { return }

  // After any other change, Undo would take that back instead, so the message goes.
  bought = copy game.studio
  wants_undo = await race(
    () => await toasts.show_with_button(harm_text(harm), "Take it back", kind: :warning),
    () => {
      await until game.studio != bought
      false
    },
  )
  if wants_undo and game.is_still(bought) { hand.undo() }
}

fn harm_text(harm: Harm) -> Text {
  whose: Text = match (harm.pots, harm.neighbors) {
    (1, 0) => "It isn’t a neighbor’s."
    (1, _) => "It’s a neighbor’s."
    (_, 0) => "None is a neighbor’s."
    else => harm.neighbors.with_noun("is a neighbor’s.", "are neighbors’.")
  }

  pots = harm.pots.with_noun("packed pot", "packed pots")
  "That upgrade made {pots} less safe. {whose} Undo takes the purchase back."
}

pub view UpgradesPanel() {
  live upgrades = game.studio.upgrades()

  <ul class="bare-list">
    for upgrade in @upgrades key upgrade.label() {
      (price, cash) = (upgrade.price(), game.studio.cash())
      <li class="upgrade">
        <span class="emblem"><Icon name={emblem(upgrade)}/></span>
        <div>
          <h3>{upgrade.label()}</h3>
          <p>{benefit(upgrade)}</p>
        </div>
        <button class="small" disabled={cash < price} on.click={buy(upgrade)}>
          if cash < price {
            "{dollars(price)}, with {dollars(price - cash)} to go"
          } else {
            "{if upgrade is :crew(_) { "Hire" } else { "Buy" }} for {dollars(price)}"
          }
        </button>
      </li>
    }
  </ul>
  if @upgrades.is_empty() {
    <p class="muted">"You have the best of everything. Now fill it."</p>
  }
}

fn emblem(upgrade: Upgrade) -> icons.Drawing {
  match upgrade {
    :shelving(_) => icons.layers
    :burner(_) => icons.flame
    :crew(_) => icons.users
    :chamber(_) => icons.brick_wall
  }
}

fn benefit(upgrade: Upgrade) -> Text {
  match upgrade {
    :shelving(it) => "{it.count} shelves, each just {centimeters(it.thickness)} thick, which leaves more height for pots."
    :burner(it) => "The heat fades only {it.fade}° across a shelf, and drifts at most {it.drift}°."
    :crew(it) if it == :apprentice => "{it.hours} hours at the wheel each week, and help packing."
    :crew(it) => "{it.hours} hours at the wheel each week."
    :chamber(it) => "{it.width / 10} × {centimeters(it.depth)} and {centimeters(it.height)} tall. It draws more buyers and neighbors, and burns {dollars(it.wood)} of wood."
  }
}
