// Drawings of brick, flame and heat.
import ../rules/heat { HeatMap }
import ../rules/pots { Glaze }
import ./contours { region }

const coolest = 1140
const band_size = 15

const band_colors: List<Literal> = [
  "#2c2150", "#3d245e", "#532868", "#6c2c6b", "#872f68", "#a3355f", "#bd3f52",
  "#d45043", "#e66835", "#f2852f", "#f9a53a", "#fcc558", "#fde188", "#fff4c2",
]

// The pattern that walls are filled with. The page draws this once.
pub view Bricks() {
  <svg class="bricks" aria-hidden="true">
    <pattern id="bricks" width="56" height="32" patternUnits="userSpaceOnUse">
      <rect width="56" height="32" fill="#5c3526"/>
      <path d="M1 1h26v14H1zM43 17h13v14H43zM0 17h13v14H0z" fill="#96502f"/>
      <path d="M29 1h26v14H29z" fill="#86432a"/>
      <path d="M15 17h26v14H15z" fill="#a25c38"/>
    </pattern>
  </svg>
}

// A flame that stands on the origin, and is about 40 wide and 55 tall.
pub view Flame(beat: Int) {
  <g class="flame" style.animation-delay="{-370 * beat}ms">
    <path
      d="M0 0C-26 0-24-22-12-36-10-28-7-27-6-27-8-40-2-50 4-56 4-40 20-32 20-16 20-6 12 0 0 0Z"
      fill="#f0701f"
    />
    <path d="M0 0C-13 0-13-11-6-19-3-14 0-22 3-32 6-22 12-18 12-10 12-3 7 0 0 0Z" fill="#ffd766"/>
  </g>
}

// A shelf's forecast, as bands of color that are each laid over the cooler ones.
pub view HeatBands(map: HeatMap) {
  <rect width={map.width} height={map.depth} fill={band_colors[0]}/>
  for band in 1..band_colors.size {
    <path d={hotter_than(map, coolest + band * band_size)} fill={band_colors[band]}/>
  }
}

fn hotter_than(map: HeatMap, heat: Int) -> Text {
  region(map.width, map.depth, (x, y) => map.at(x, y, units_per_degree: 100) - heat * 100)
}

// Dims the shelf where a glaze would miss the prize, and darkens it where it would be spoiled.
pub view GlazeBand(map: HeatMap, glaze: Glaze) {
  <path class="not-prize" d={farther_than(map, glaze.ideal, glaze.leeway)}/>
  <path class="not-fine" d={farther_than(map, glaze.ideal, 2 * glaze.leeway)}/>
}

fn farther_than(map: HeatMap, ideal: Int, miss: Int) -> Text {
  too_cool = region(
    map.width,
    map.depth,
    (x, y) => (ideal - miss) * 100 - map.at(x, y, units_per_degree: 100),
  )
  hotter_than(map, ideal + miss) + too_cool
}

// The key to the shelf's colors, with each glaze at its ideal heat. The hot end is on the left.
pub view HeatScale() {
  span = band_colors.size * band_size

  <div class="scale">
    <div class="colors">
      for index, color in band_colors key index { <span style.background-color={color}></span> }
    </div>
    <ul class="bare-list" aria-label="Each glaze’s best heat">
      for glaze in Glaze.all {
        <li
          class="glaze-{glaze.name}"
          style.right="{100 * (glaze.ideal - coolest) / span}%"
          aria-label="{glaze.label}, {glaze.ideal}°"
          data-tip={glaze.label}
        >
          "{glaze.ideal}°"
        </li>
      }
    </ul>
  </div>
}
