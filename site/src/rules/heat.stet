// How hot it gets at each place in the kiln.
import json { Json }
import ./equipment { Burner }
import ./kiln { Kiln, Spot, shelves_are_in_order }

const firebox_heat = 1295
const hot_spot_gain = 40
const cool_spot_loss = 45

pub type Percent = Int where 0 <= it <= 100

// A place on the shelves, as shares of their width and depth, so that it suits any kiln.
pub data Center { across: Percent, along: Percent }

// The wind moves the hot spot and the cool spot each week. `luck` is how much of the burner's drift
// the firing gets, as a percentage, and the player only learns it when the kiln is opened.
pub data Draft { hot_spot: Center, cool_spot: Center, luck: Int where -100 <= it <= 100 }
pub Draft is Json

// The forecast for one shelf.
pub data HeatMap { width: Int, depth: Int, at_firebox: Int, fade: Int, draft: Draft }

// A shelf is cooler the higher that it stands, so a tall pot cools every shelf above it.
pub fn HeatMap.new(kiln: Kiln, burner: Burner, draft: Draft, shelf: Int) -> HeatMap {
  claim result.width == kiln.chamber.width and result.depth == kiln.chamber.depth
  claim result.fade == burner.fade and result.draft == draft

  // A shelf that's a third of the way to this kiln's roof has lost a third of the burner's `rise`.
  claim firebox_heat - result.at_firebox
    == burner.rise * kiln.elevation(shelf) / kiln.chamber.height

  chamber = kiln.chamber
  at_firebox = firebox_heat - burner.rise * kiln.elevation(shelf) / chamber.height
  HeatMap { width: chamber.width, depth: chamber.depth, at_firebox, fade: burner.fade, draft }
}

// The heat in degrees, or in finer units for a drawing that needs smooth contours.
pub fn HeatMap.at(self, x: Int, y: Int, units_per_degree: Int = 1) -> Int {
  gain = @spot_effect(@draft.hot_spot, hot_spot_gain * units_per_degree, x, y)
  loss = @spot_effect(@draft.cool_spot, cool_spot_loss * units_per_degree, x, y)
  @at_firebox * units_per_degree - @fade * units_per_degree * x / @width + gain - loss
}

// A spot has its full strength at its center, and eases to nothing at 3/5 of the shelf's depth.
fn HeatMap.spot_effect(self, center: Center, strength: Int, x: Int, y: Int) -> Int {
  (across, along) = (x - @width * center.across / 100, y - @depth * center.along / 100)
  reach = (@depth * 3 / 5).pow(2)
  nearness = max(0, reach - across * across - along * along)
  strength * nearness * nearness / (reach * reach)
}

pub fn forecast(kiln: Kiln, burner: Burner, draft: Draft, spot: Spot) -> Int {
  HeatMap(kiln, burner, draft, spot.shelf).at(spot.x, spot.y)
}

// How much hotter than its forecast the whole firing runs.
pub fn Draft.drift(self, burner: Burner) -> Int {
  claim -burner.drift <= result <= burner.drift

  burner.drift * @luck / 100
}

// In any kiln, a shelf is never hotter than one below it, and none loses more than the burner's
// `rise`.
pub proof fn heat_falls_with_height(kiln: Kiln, burner: Burner, draft: Draft, low: Int, high: Int) {
  require 0 <= low <= high < kiln.shelving.count

  spec lower = HeatMap(kiln, burner, draft, low)
  spec upper = HeatMap(kiln, burner, draft, high)
  claim firebox_heat - burner.rise <= upper.at_firebox <= lower.at_firebox <= firebox_heat

  shelves_are_in_order(kiln, low, high)
}
