import widgets/tabs
import ../game
import ./neighbors_panel { NeighborsPanel }
import ./upgrades_panel { UpgradesPanel }
import ./wheel_panel { WheelPanel }

table Corner | label: Str {
  wheel      | "Wheel"
  neighbors  | "Neighbors"
  upgrades   | "Upgrades"
}

// How many things the player could say yes to in this corner.
fn waiting(corner: Corner) -> Int {
  match corner {
    :wheel => 0
    :neighbors => game.studio.week.offers.size
    :upgrades => game.studio.upgrades().count(upgrade => upgrade.price() <= game.studio.cash())
  }
}

pub view Workshop() {
  var corner = Corner.wheel

  <section class="panel" aria-label="Workshop">
    <tabs.Tabs
      id="workshop"
      aria-label="Workshop"
      items={Corner.all}
      selected={@corner}
      on.select={@corner = value}
    >
      view label(item) {
        {item.label}
        if waiting(item) > 0 { <span class="badge primary">"{waiting(item)}"</span> }
      }
    </tabs.Tabs>
    <tabs.Panel id="workshop">
      match @corner {
        :wheel => <WheelPanel/>
        :neighbors => <NeighborsPanel/>
        :upgrades => <UpgradesPanel/>
      }
    </tabs.Panel>
  </section>
}
