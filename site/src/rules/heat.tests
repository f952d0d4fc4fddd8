import ./kiln { Placed }

// In the backyard kiln these are at (110, 0) and (330, 300), and each reaches 180 mm.
const draft = Draft {
  hot_spot: Center { across: 25, along: 0 },
  cool_spot: Center { across: 75, along: 100 },
  luck: -50,
}

test "the heat fades from the firebox to the flue, and less with better burners" {
  hearth = HeatMap(Kiln(), :hearth, draft, 0)
  expect (hearth.at(0, 300), hearth.at(220, 150), hearth.at(440, 0)) == (1291, 1236, 1181)
  blower = HeatMap(Kiln(), :blower, draft, 0)
  expect (blower.at(0, 300), blower.at(440, 0)) == (1293, 1233)
}

test "the hot spot adds 40 degrees at its center, and the cool spot takes 45" {
  map = HeatMap(Kiln(), :hearth, draft, 0)
  expect map.at(110, 0) - map.at(110, 200) == 40
  expect map.at(110, 90) - map.at(110, 200) == 22
  expect map.at(330, 300) - map.at(330, 100) == -45
}

test "a vase lifts the shelf above it into cooler air" {
  var kiln = Kiln()
  above = Spot { shelf: 1, x: 220, y: 150 }
  expect forecast(kiln, :hearth, draft, above) == 1232
  kiln.place(1, Placed { form: :vase, spot: Spot { ..above, shelf: 0 } })
  expect forecast(kiln, :hearth, draft, above) == 1207
}

expect Burner.all.map(burner => draft.drift(burner)) == [-6, -3, -1]
