import icons { Icon }
import ../game
import ../rules/equipment { Upgrade }
import ../words { centimeters, dollars }

pub view UpgradesPanel() {
  live upgrades = game.studio.upgrades()

  <ul class="bare-list">
    for upgrade in @upgrades key upgrade.label() {
      (price, cash) = (upgrade.price(), game.studio.cash())
      <li class="upgrade">
        <span class="emblem"><Icon name={emblem(upgrade)}/></span>
        <div>
          <h3>{upgrade.label()}</h3>
          <p>{benefit(upgrade)}</p>
        </div>
        <button class="small" disabled={cash < price} on.click={game.play(:upgrade(upgrade))}>
          if cash < price {
            "{dollars(price)}, with {dollars(price - cash)} to go"
          } else {
            "{if upgrade is :crew(_) { "Hire" } else { "Buy" }} for {dollars(price)}"
          }
        </button>
      </li>
    }
  </ul>
  if @upgrades.is_empty() {
    <p class="muted">"You have the best of everything. Now fill it."</p>
  }
}

fn emblem(upgrade: Upgrade) -> icons.Drawing {
  match upgrade {
    :shelving(_) => icons.layers
    :burner(_) => icons.flame
    :crew(_) => icons.users
    :chamber(_) => icons.brick_wall
  }
}

fn benefit(upgrade: Upgrade) -> Text {
  match upgrade {
    :shelving(it) => "{it.count} shelves, each just {centimeters(it.thickness)} thick, which leaves more height for pots."
    :burner(it) => "The heat fades only {it.fade}° across a shelf, and drifts at most {it.drift}°."
    :crew(it) if it == :apprentice => "{it.hours} hours at the wheel each week, and help packing."
    :crew(it) => "{it.hours} hours at the wheel each week."
    :chamber(it) => "{it.width / 10} × {centimeters(it.depth)} and {centimeters(it.height)} tall. It draws more buyers and neighbors, and burns {dollars(it.wood)} of wood."
  }
}
