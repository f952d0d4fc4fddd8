import ./equipment { Chamber }
import ./heat { Center }

fn bottom(x: Int, y: Int) -> Spot { Spot { shelf: 0, x, y } }

test "a pot that's aimed past an edge lands against it" {
  expect land(Kiln(), 1, :mug, bottom(-40, 900)).placed.spot == bottom(55, 245)
}

test "a pot that's aimed at another slides until their rims touch" {
  var kiln = Kiln()
  kiln.place(1, Placed { form: :bowl, spot: bottom(200, 150) })
  landing = land(kiln, 2, :mug, bottom(301, 149))
  expect landing.placed.spot == bottom(330, 150) and landing.misfit is none
}

test "a pot doesn't land if no gap is near, or if it's too tall" {
  var kiln = Kiln()
  kiln.place(1, Placed { form: :vase, spot: bottom(200, 150) })
  expect land(kiln, 2, :plate, bottom(100, 150)).misfit is some(:overlaps)
  expect land(kiln, 2, :jug, Spot { shelf: 1, x: 100, y: 100 }).misfit is some(:too_tall)
}

// The point of the bottom shelf's grid that's this far across and along it.
fn on_grid(chamber: Chamber, point: Center) -> Spot {
  bottom(chamber.width * point.across / 500 * 5, chamber.depth * point.along / 500 * 5)
}

fn squared_distance(a: Spot, b: Spot) -> Int { (a.x - b.x).pow(2) + (a.y - b.y).pow(2) }

test "in any kiln, a pot lands in the nearest place that has room, if that's within 12 cm" (
  chamber: Chamber,
  others: List<(Form, Center)>,
  form: Form,
  aim: Center,
) {
  var kiln = Kiln()
  kiln.refit(chamber, :fireclay)
  var places = List<Spot>()
  for x in 0..=chamber.width by 5 {
    for y in 0..=chamber.depth by 5 {
      if min(min(x, y), min(chamber.width - x, chamber.depth - y)) >= form.radius {
        places.push(bottom(x, y))
      }
    }
  }

  target = on_grid(chamber, aim)
  start = places.min_by(spot => squared_distance(spot, target)) else panic("The shelf has no room.")
  expect land(kiln, -1, form, target)
    == Landing { placed: Placed { form, spot: start }, misfit: none }

  // A mug takes that place, so the pot has to slide.
  kiln.place(-2, Placed { form: :mug, spot: start })
  for id, (other, point) in others {
    kiln.place(id, Placed { form: other, spot: on_grid(chamber, point) }) catch _ { continue }
  }

  slides = places
    .filter(
      spot => kiln.load.all(
        (_, it) => squared_distance(spot, it.spot) >= (form.radius + it.form.radius).pow(2)
      )
    )
    .map(spot => squared_distance(spot, start))
  landing = land(kiln, -1, form, target)
  if slides.min() is some(least) and least <= 120 * 120 {
    expect landing.misfit is none and squared_distance(landing.placed.spot, start) == least
    expect kiln.place(-1, landing.placed) succeeds
  } else {
    expect landing.misfit is some(:overlaps)
  }
}
