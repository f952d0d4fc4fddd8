import widgets/tabs
import ../game
import ../hand
import ../rules/kiln { Kiln }
import ../words { centimeters }
import ./fire_art { HeatScale }
import ./hand_bar { HandBar }
import ./shelf_plan { ShelfPlan }

pub view ShelfPanel() {
  live kiln = game.studio.kiln
  live shelves = List.filled_by(@kiln.shelving.count, index => index)

  <section class="panel shelves" aria-label="Shelves">
    <tabs.Tabs
      id="shelves"
      aria-label="Shelves"
      items={@shelves}
      selected={hand.shelf}
      on.select={hand.show_shelf(value)}
    >
      view label(shelf) {
        <span class="shelf-tab" class.crowded={@shelves.size > 3} id="shelf-tab-{shelf}">
          "Shelf {shelf + 1} " <Contents kiln={@kiln} shelf={shelf}/>
        </span>
      }
    </tabs.Tabs>
    <tabs.Panel id="shelves"><ShelfPlan/></tabs.Panel>
    <HeatScale/>
    <HandBar/>
  </section>
}

view Contents(kiln: Kiln, shelf: Int) {
  count = kiln.load.count((_, placed) => placed.spot.shelf == shelf)

  <small>
    if count == 0 {
      "empty"
    } else {
      <span>"{count.with_noun("pot", "pots")},"</span> " "
      <span>{centimeters(kiln.headroom(shelf))}</span>
    }
  </small>
}
