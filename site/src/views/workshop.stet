import widgets/tabs
import ./wheel_panel { WheelPanel }

table Corner | label: Str {
  wheel      | "Wheel"
}

pub view Workshop() {
  var corner = Corner.wheel

  <section class="panel" aria-label="Workshop">
    <tabs.Tabs
      id="workshop"
      aria-label="Workshop"
      items={Corner.all}
      selected={@corner}
      on.select={@corner = value}
    >
      view label(item) { {item.label} }
    </tabs.Tabs>
    <tabs.Panel id="workshop">
      match @corner {
        :wheel => <WheelPanel/>
      }
    </tabs.Panel>
  </section>
}
