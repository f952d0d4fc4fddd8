import ./equipment { Chamber, Shelving }
import ./kiln { Placed }
import ./pots { Form }

// In the backyard kiln these are at (110, 0) and (330, 300), and each reaches 180 mm.
const draft = Draft {
  hot_spot: Center { across: 25, along: 0 },
  cool_spot: Center { across: 75, along: 100 },
  luck: -50,
}

test "the heat fades from the firebox to the flue, and less with better burners" {
  hearth = HeatMap(Kiln(), :hearth, draft, 0)
  expect (hearth.at(0, 300), hearth.at(220, 150), hearth.at(440, 0)) == (1291, 1236, 1181)
  blower = HeatMap(Kiln(), :blower, draft, 0)
  expect (blower.at(0, 300), blower.at(440, 0)) == (1293, 1233)
}

test "the hot spot adds 40 degrees at its center, and the cool spot takes 45" {
  map = HeatMap(Kiln(), :hearth, draft, 0)
  expect map.at(110, 0) - map.at(110, 200) == 40
  expect map.at(110, 90) - map.at(110, 200) == 22
  expect map.at(330, 300) - map.at(330, 100) == -45
}

test "a vase lifts the shelf above it into cooler air" {
  var kiln = Kiln()
  above = Spot { shelf: 1, x: 220, y: 150 }
  expect forecast(kiln, :hearth, draft, above) == 1232
  kiln.place(1, Placed { form: :vase, spot: Spot { ..above, shelf: 0 } })
  expect forecast(kiln, :hearth, draft, above) == 1207
}

test "the same vase costs the shelf above it less heat in a taller kiln" {
  // That shelf is 330 mm up, of 500, 600 or 720, and the hearth loses 50 degrees by the roof.
  (chamber, heat) = each((Chamber.backyard, 1262), (Chamber.arch, 1268), (Chamber.hill, 1273))
  var kiln = Kiln()
  kiln.refit(chamber, :fireclay)
  kiln.place(1, Placed { form: :vase, spot: Spot { shelf: 0, x: 100, y: 100 } })
  expect forecast(kiln, :hearth, draft, Spot { shelf: 1, x: 0, y: chamber.depth }) == heat
  expect forecast(kiln, :hearth, draft, Spot { shelf: 1, x: chamber.width, y: 0 }) == heat - 110
}

// How much of a hot or cool spot's strength reaches a point, from 0 to 1.
fn plain_share(chamber: Chamber, center: Center, x: Int, y: Int) -> F64 {
  across = F64(x - chamber.width * center.across / 100)
  along = F64(y - chamber.depth * center.along / 100)
  distance = (across * across + along * along).sqrt() / (0.6 * F64(chamber.depth))
  if distance >= 1.0 { 0.0 } else { (1.0 - distance * distance) * (1.0 - distance * distance) }
}

// Each effect counts in whole degrees. The tiny sum keeps a float from falling just short of one.
fn whole(degrees: F64) -> Int {
  (degrees + 1e-10).floor().to_int() else panic("It isn't a number.")
}

fn plain_heat(
  chamber: Chamber,
  burner: Burner,
  wind: Draft,
  x: Int,
  y: Int,
  elevation: Int,
) -> Int {
  1295
    - whole(F64(burner.rise) * F64(elevation) / F64(chamber.height))
    - whole(F64(burner.fade) * F64(x) / F64(chamber.width))
    + whole(40.0 * plain_share(chamber, wind.hot_spot, x, y))
    - whole(45.0 * plain_share(chamber, wind.cool_spot, x, y))
}

test "with any equipment, every shelf's forecast agrees with a plain model" (
  wind: Draft,
  point: Center,
  forms: List<Form>,
) {
  for chamber in Chamber.all {
    for shelving in Shelving.all {
      (x, y) = (chamber.width * point.across / 100, chamber.depth * point.along / 100)
      var kiln = Kiln(), elevation = 0
      kiln.refit(chamber, shelving)
      for shelf in 0..shelving.count {
        elevation += shelving.thickness
        form = forms.get(shelf) else Form.bowl
        placed = Placed { form, spot: Spot { shelf, x: 150, y: 150 } }
        fits = kiln.misfit(shelf, placed) is none
        if fits { kiln.place(shelf, placed) }
        for burner in Burner.all {
          expect forecast(kiln, burner, wind, Spot { shelf, x, y })
            == plain_heat(chamber, burner, wind, x, y, elevation)
        }

        if fits { elevation += form.height }
      }
    }
  }
}

expect Burner.all.map(burner => draft.drift(burner)) == [-6, -3, -1]
