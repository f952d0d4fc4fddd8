const cobalt_jug = Pot { form: :jug, glaze: :cobalt }

test "a pot takes clay, a coat of glaze and time at the wheel" {
  var studio = Studio()
  studio.throw(cobalt_jug)
  expect (studio.clay, studio.coats_of(:cobalt), studio.hours_left()) == (7, 4, 12)
  expect studio.pots.get(7) == cobalt_jug and studio.cash() == 120
}

test "nothing is made without clay, glaze or time" {
  var studio = Studio()
  for _ in 0..3 { studio.throw(cobalt_jug) }
  expect studio.throw(cobalt_jug) fails Refusal.no_clay
  for _ in 0..2 { studio.buy_clay() }
  for _ in 0..2 { studio.throw(cobalt_jug) }
  expect studio.throw(cobalt_jug) fails Refusal.no_glaze
  studio.buy_glaze(:cobalt)
  for _ in 0..2 { studio.throw(cobalt_jug) }
  expect studio.throw(cobalt_jug) fails Refusal.no_time
  expect studio.pots.size == 13 and studio.cash() == 86
}

test "supplies can take the last dollar, but no more" {
  var studio = Studio()
  for _ in 0..12 { studio.buy_clay() }
  expect studio.buy_glaze(:honey) fails Refusal.too_dear
  expect studio.cash() == 0 and studio.clay == 130
}

test "an offer brings all its pieces, once, and pays nothing yet" {
  var studio = Studio()
  studio.accept(:ines)
  expect studio.accept(:ines) fails Refusal.gone
  expect studio.ledger.loans.keys() == [7, 8, 9] and studio.pots.size == 9
  expect studio.cash() == 120
}
