// Finding room for pots. These searches only propose places, and the kiln has the last word.
import ./kiln { Kiln, Misfit, Placed, Spot }
import ./pots { Form }

// Every radius is a multiple of this, so pots can still stand rim to rim.
const grid = 5
const longest_slide = 120

// Where a pot would be set down. If it has a `misfit`, it can't be.
pub data Landing { placed: Placed, misfit: Misfit? }

// Slides a pot from where it's aimed to the nearest gap, so that packing needs no steady hand.
pub fn land(kiln: Kiln, id: Int, form: Form, aim: Spot) -> Landing {
  (radius, chamber) = (form.radius, kiln.chamber)
  x = snap(aim.x).clamp(radius, chamber.width - radius)
  y = snap(aim.y).clamp(radius, chamber.depth - radius)
  aimed = Placed { form, spot: Spot { ..aim, x, y } }
  misfit = kiln.misfit(id, aimed)
  if misfit is some(:overlaps) and nearest_gap(kiln, id, aimed) is some(placed) {
    return Landing { placed, misfit: none }
  }

  Landing { placed: aimed, misfit }
}

fn snap(length: Int) -> Int { (length + grid / 2).floor_div(grid) * grid }

fn nearest_gap(kiln: Kiln, id: Int, aimed: Placed) -> Placed? {
  (aim, radius) = (aimed.spot, aimed.form.radius)
  var nearest: Placed? = none, least = longest_slide * longest_slide + 1
  for y in radius..=kiln.chamber.depth - radius by grid {
    for x in radius..=kiln.chamber.width - radius by grid {
      squared = (x - aim.x) * (x - aim.x) + (y - aim.y) * (y - aim.y)
      if squared >= least { continue }
      placed = Placed { ..aimed, spot: Spot { ..aim, x, y } }
      if kiln.is_clear(id, placed) { (nearest, least) = (placed, squared) }
    }
  }

  nearest
}
