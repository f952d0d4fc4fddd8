test "celadon drops a grade at 12, 24 and 48 degrees from 1250, on either side" {
  side = each(-1, 1)
  grades = [0, 12, 13, 24, 25, 48, 49].map(miss => Glaze.celadon.grade_at(1250 + side * miss))
  expect grades == [:prize, :prize, :fine, :fine, :second, :second, :waster]
}

test "a pot's value follows its form, its glaze and its grade" {
  jug = Pot { form: :jug, glaze: :celadon }
  expect Grade.all.map(grade => jug.value(grade)) == [0, 18, 45, 68]
  expect Pot { form: :mug, glaze: :honey }.value(:fine) == 12
}
