// One shelf from above, inside the kiln's walls. The drawing's units are millimeters on the shelf.
import ../game
import ../hand
import ../rules/heat { HeatMap }
import ./fire_art { Flame, HeatBands }

const firebox = 72
const flue = 44
const wall = 24

pub view ShelfPlan() {
  live map = HeatMap(game.studio.kiln, game.studio.burner, game.studio.week.draft, hand.shelf)

  (width, depth) = (firebox + @map.width + flue, @map.depth + 2 * wall)

  <svg
    id="shelf"
    viewBox="{-firebox} {-wall} {width} {depth}"
    role="group"
    aria-label="Shelf {hand.shelf + 1} from above"
  >
    <rect x={-firebox} y={-wall} width={width} height={depth} rx="16" fill="url(#bricks)"/>
    <Surround map={@map}/>
    <HeatBands map={@map}/>
  </svg>
}

// The firebox and the flue, each labeled with the heat at its front corner of the shelf.
view Surround(map: HeatMap) {
  <g aria-hidden="true">
    <rect class="soot" x="-60" y="-6" width={map.width + 66} height={map.depth + 12} rx="8"/>
    for index in 0..map.depth / 50 {
      along = map.depth * (2 * index + 1) / (2 * (map.depth / 50))
      <rect class="log" x="-58" y={along - 23} width="11" height="46" rx="5"/>
      <g transform="translate(-53 {along}) rotate(90)"><Flame beat={index}/></g>
      <rect class="soot" x={map.width} y={along - 10} width="28" height="20" rx="6"/>
    }
    <text class="corner" y={map.depth + 19}>"{map.at(0, map.depth)}°"</text>
    <text class="corner" x={map.width} y={map.depth + 19} text-anchor="end">
      "{map.at(map.width, map.depth)}°"
    </text>
  </g>
}
