// What profits can buy. Each table runs from what a studio starts with to the best that there is.

// A shelf is `width` by `depth`, and `height` is the room for the whole stack of them. `wood` is
// what one firing costs. `fame` adds to the friendly neighbors who call, and multiplies the buyers
// who come and the pieces in an offer.
pub table Chamber | label: Str | price: Int | width: Int | depth: Int | height: Int | wood: Int
    | fame: Int {
  backyard | "Backyard kiln"   | 0    | 440 | 300 | 500 | 150 | 1
  arch     | "Brick arch kiln" | 600  | 540 | 360 | 600 | 260 | 2
  hill     | "Hill kiln"       | 1400 | 740 | 480 | 720 | 420 | 3
}

pub table Shelving | label: Str           | price: Int | count: Int | thickness: Int {
  fireclay         | "Fireclay slabs"     | 0          | 3          | 40
  cordierite       | "Cordierite shelves" | 220        | 4          | 20
  carbide          | "Carbide shelves"    | 450        | 5          | 10
}

// The heat falls by `fade` from the firebox to the flue, and by `rise` from the floor to the roof.
// A whole firing runs up to `drift` degrees hotter or cooler than its forecast.
pub table Burner | label: Str           | price: Int | fade: Int | rise: Int | drift: Int {
  hearth         | "Open hearth"        | 0          | 110       | 50        | 12
  grate          | "Iron grate burners" | 280        | 80        | 40        | 7
  blower         | "Forced-air burners" | 500        | 60        | 30        | 3
}

// `hours` is the time at the wheel in each week.
pub table Crew | label: Str         | price: Int | hours: Int {
  alone        | "Just you"         | 0          | 14
  apprentice   | "An apprentice"    | 300        | 28
  thrower      | "A second thrower" | 550        | 50
}

pub type Upgrade = shelving(Shelving) | burner(Burner) | crew(Crew) | chamber(Chamber)

pub fn Upgrade.label(self) -> Text {
  match self {
    :shelving(it) => it.label
    :burner(it) => it.label
    :crew(it) => it.label
    :chamber(it) => it.label
  }
}

pub fn Upgrade.price(self) -> Int {
  match self {
    :shelving(it) => it.price
    :burner(it) => it.price
    :crew(it) => it.price
    :chamber(it) => it.price
  }
}
