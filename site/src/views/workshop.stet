import widgets/tabs
import ../game
import ./neighbors_panel { NeighborsPanel }
import ./wheel_panel { WheelPanel }

table Corner | label: Str {
  wheel      | "Wheel"
  neighbors  | "Neighbors"
}

pub view Workshop() {
  var corner = Corner.wheel
  live offers = game.studio.week.offers.size

  <section class="panel" aria-label="Workshop">
    <tabs.Tabs
      id="workshop"
      aria-label="Workshop"
      items={Corner.all}
      selected={@corner}
      on.select={@corner = value}
    >
      view label(item) {
        {item.label}
        if item == :neighbors and @offers > 0 { <span class="badge primary">"{@offers}"</span> }
      }
    </tabs.Tabs>
    <tabs.Panel id="workshop">
      match @corner {
        :wheel => <WheelPanel/>
        :neighbors => <NeighborsPanel/>
      }
    </tabs.Panel>
  </section>
}
