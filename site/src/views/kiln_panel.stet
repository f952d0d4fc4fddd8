import ../game
import ../hand
import ../words { centimeters }
import ./kiln_section { KilnSection }

pub view KilnPanel() {
  <section class="panel" aria-label="Kiln">
    <div class="panel-heading">
      <h2>{hand.kiln.chamber.label}</h2>
      <small class="muted" id="spare">"{centimeters(hand.kiln.spare_height())} to the roof"</small>
    </div>
    <KilnSection
      kiln={hand.kiln}
      pots={game.studio.pots}
      selected={hand.shelf}
      on.select={hand.show_shelf(value)}
    />
  </section>
}
