// One shelf from above, inside the kiln's walls. The drawing's units are millimeters on the shelf.
import ../game
import ../hand
import ../keys
import ../rules/heat { HeatMap }
import ../rules/kiln { Spot }
import ../shelf_focus
import ../words { outlook_text, pot_title }
import ./fire_art { Flame, GlazeBand, HeatBands }
import ./footprint { Footprint }
import ./pot_drag

const firebox = 72
const flue = 44
const wall = 24

// Aims at a point that's given in pixels, on a drawing that's `width` pixels wide.
pub fn aim_at_pixel(x: F64, y: F64, width: F64) {
  scale = F64(firebox + hand.heat_map.width + flue) / width
  (some(across), some(along)) =
    ((x * scale).round().to_int(), (y * scale).round().to_int()) else return
  hand.aim_at(across - firebox, along - wall)
}

pub view ShelfPlan() {
  live map = hand.heat_map

  (width, depth) = (firebox + @map.width + flue, @map.depth + 2 * wall)

  // allow(a11y): Enter does the same as a click, by way of `keys.on_shelf`.
  <svg
    id="shelf"
    class.holding={hand.pot is not none}
    class.choosing={hand.is_choosing}
    viewBox="{-firebox} {-wall} {width} {depth}"
    role="application"
    aria-label="Shelf {hand.shelf + 1} from above"
    tabindex="-1"
    on.keydown={
      if hand.is_choosing { return keys.press(event, keys.between_shelves) }
      if event.target_is_self { keys.press(event, keys.on_shelf) }
    }
    on.pointermove={aim_at_pixel(event.x, event.y, event.width)}
    on.touchmove={if pot_drag.is_dragging { event.prevent_default() }}
    on.pointerleave={if not pot_drag.is_dragging { hand.aim_away() }}
    on.click={
      aim_at_pixel(event.x, event.y, event.width)
      hand.set_down()
    }
  >
    <rect x={-firebox} y={-wall} width={width} height={depth} rx="16" fill="url(#bricks)"/>
    <Surround map={@map}/>
    <HeatBands map={@map}/>
    if hand.pot is some(pot) and hand.band_heat is some(heat) {
      <GlazeBand map={heat} glaze={pot.glaze}/>
    }
    for id, placed in game.studio.kiln.load key id {
      if placed.spot.shelf == hand.shelf { <StandingPot id={id} spot={placed.spot}/> }
    }
    <HeldPot/>
  </svg>
}

view StandingPot(id: Int, spot: Spot) {
  pot = game.studio.pots.get(id) else return
  terms = game.studio.ledger.terms(id)
  outlook = hand.outlook_at(pot, spot)

  <g
    class="standing"
    class.lifted={hand.held == id}
    class.misfit={hand.refusal?.0 == id}
    transform="translate({spot.x} {spot.y})"
    role="button"
    tabindex="0"
    aria-label="{pot_title(pot, terms)} at {outlook_text(pot, outlook)}"
    on.keydown.enter={shelf_focus.choose(id)}
    on.keydown.space.prevent={shelf_focus.choose(id)}
    on.pointerdown={if not hand.is_choosing { pot_drag.press(id, event) }}
    on.click={
      // Unless it's to be swapped, a pot in hand is set down beside this one by the shelf's click.
      if hand.pot is not none and not hand.is_choosing { return }
      event.stop_propagation()
      shelf_focus.choose(id)
    }
  >
    <Footprint pot={pot} owner={terms?.owner} outlook={outlook}/>
  </g>
}

view HeldPot() {
  (some(id), some(pot), some(landing)) = (hand.held, hand.pot, hand.landing) else return
  spot = landing.placed.spot
  outlook = if landing.misfit is none { some(hand.outlook_at(pot, spot)) } else { none }

  <g
    class="held"
    class.misfit={landing.misfit is not none}
    transform="translate({spot.x} {spot.y})"
    aria-hidden="true"
  >
    <Footprint pot={pot} owner={game.studio.ledger.terms(id)?.owner} outlook={outlook}/>
    if landing.misfit is some(misfit) {
      <text class="refusal" y="5">
        if misfit == :too_tall { "Too tall" } else { "No room" }
      </text>
    }
  </g>
}

// The firebox and the flue, each labeled with the heat at its front corner of the shelf.
view Surround(map: HeatMap) {
  <g aria-hidden="true">
    <rect class="soot" x="-60" y="-6" width={map.width + 66} height={map.depth + 12} rx="8"/>
    for index in 0..map.depth / 50 {
      along = map.depth * (2 * index + 1) / (2 * (map.depth / 50))
      <rect class="log" x="-58" y={along - 23} width="11" height="46" rx="5"/>
      <g transform="translate(-53 {along}) rotate(90)"><Flame beat={index}/></g>
      <rect class="soot" x={map.width} y={along - 10} width="28" height="20" rx="6"/>
    }
    <text class="corner" y={map.depth + 19}>"{map.at(0, map.depth)}°"</text>
    <text class="corner" x={map.width} y={map.depth + 19} text-anchor="end">
      "{map.at(map.width, map.depth)}°"
    </text>
  </g>
}
