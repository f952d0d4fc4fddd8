// What can be made, and how its glaze and its heat decide what it's worth.
// Lengths are in millimeters, heat is in degrees Celsius, and money is in whole dollars.
import json { Json }

// `clay` is in kilograms, and `price` is for a fine pot in the plainest glaze.
pub table Form | label: Str | radius: Int | height: Int | clay: Int | hours: Int | price: Int {
  mug          | "Mug"      | 55          | 100         | 1         | 1          | 12
  bowl         | "Bowl"     | 75          | 70          | 2         | 1          | 15
  plate        | "Plate"    | 105         | 30          | 2         | 2          | 24
  teapot       | "Teapot"   | 85          | 130         | 3         | 3          | 40
  jug          | "Jug"      | 65          | 180         | 3         | 2          | 30
  vase         | "Vase"     | 65          | 250         | 4         | 3          | 48
}

// A glaze is at its best within `leeway` degrees of `ideal`. `worth` is a percentage of the price.
pub table Glaze | label: Str | ideal: Int | leeway: Int | worth: Int | jar_price: Int {
  honey         | "Honey"    | 1180       | 18          | 100        | 5
  oatmeal       | "Oatmeal"  | 1205       | 16          | 110        | 8
  cobalt        | "Cobalt"   | 1230       | 14          | 130        | 14
  celadon       | "Celadon"  | 1250       | 12          | 150        | 20
  tenmoku       | "Tenmoku"  | 1270       | 10          | 175        | 30
  oxblood       | "Oxblood"  | 1290       | 7           | 220        | 50
}

pub table Grade | label: Str | worth: Int {
  waster        | "Waster"   | 0
  second        | "Second"   | 40
  fine          | "Fine"     | 100
  prize         | "Prize"    | 150
}

pub data Pot { form: Form, glaze: Glaze }
pub Pot is Json

pub fn Grade.is_good(self) -> Bool { self is :fine | :prize }

pub fn Glaze.grade_at(self, heat: Int) -> Grade {
  claim (result == :prize) == (@ideal - @leeway <= heat <= @ideal + @leeway)
  claim result.is_good() == (@ideal - 2 * @leeway <= heat <= @ideal + 2 * @leeway)
  claim (result != :waster) == (@ideal - 4 * @leeway <= heat <= @ideal + 4 * @leeway)

  miss = (heat - @ideal).abs()
  if miss <= @leeway { return :prize }
  if miss <= 2 * @leeway { return :fine }
  if miss <= 4 * @leeway { :second } else { :waster }
}

// The price before the week's market has its say, to the nearest dollar.
pub fn Pot.value(self, grade: Grade) -> Int {
  claim result >= 0 and (result == 0) == (grade == :waster)

  (@form.price * @glaze.worth * grade.worth + 5000) / 10_000
}

// Such as "celadon mug".
pub fn Pot.name(self) -> Text { "{@glaze.name} {@form.name}" }

// Nobody loses money by standing a pot nearer to its glaze's ideal heat.
pub proof fn nearer_is_never_worse(pot: Pot, near: Int, far: Int) {
  require (near - pot.glaze.ideal).abs() <= (far - pot.glaze.ideal).abs()
  claim pot.value(pot.glaze.grade_at(near)) >= pot.value(pot.glaze.grade_at(far))
}
