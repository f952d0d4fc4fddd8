fn bottom(x: Int, y: Int) -> Spot { Spot { shelf: 0, x, y } }

test "a pot that's aimed past an edge lands against it" {
  expect land(Kiln(), 1, :mug, bottom(-40, 900)).placed.spot == bottom(55, 245)
}

test "a pot that's aimed at another slides until their rims touch" {
  var kiln = Kiln()
  kiln.place(1, Placed { form: :bowl, spot: bottom(200, 150) })
  landing = land(kiln, 2, :mug, bottom(301, 149))
  expect landing.placed.spot == bottom(330, 150) and landing.misfit is none
}

test "a pot doesn't land if no gap is near, or if it's too tall" {
  var kiln = Kiln()
  kiln.place(1, Placed { form: :vase, spot: bottom(200, 150) })
  expect land(kiln, 2, :plate, bottom(100, 150)).misfit is some(:overlaps)
  expect land(kiln, 2, :jug, Spot { shelf: 1, x: 100, y: 100 }).misfit is some(:too_tall)
}
