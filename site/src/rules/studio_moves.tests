const cobalt_jug = Pot { form: :jug, glaze: :cobalt }

test "a pot takes clay, a coat of glaze and time at the wheel" {
  var studio = Studio()
  studio.throw(cobalt_jug)
  expect (studio.clay, studio.coats_of(:cobalt), studio.hours_left()) == (7, 4, 12)
  expect studio.pots.get(7) == cobalt_jug and studio.cash() == 120
}

test "nothing is made without clay, glaze or time" {
  var studio = Studio()
  for _ in 0..3 { studio.throw(cobalt_jug) }
  expect studio.throw(cobalt_jug) fails Lack.no_clay
  for _ in 0..2 { studio.buy_clay() }
  for _ in 0..2 { studio.throw(cobalt_jug) }
  expect studio.throw(cobalt_jug) fails Lack.no_glaze
  studio.buy_glaze(:cobalt)
  for _ in 0..2 { studio.throw(cobalt_jug) }
  expect studio.throw(cobalt_jug) fails Lack.no_time
  expect studio.pots.size == 13 and studio.cash() == 86
}

test "supplies can take the last dollar, but no more" {
  var studio = Studio()
  for _ in 0..12 { studio.buy_clay() }
  expect studio.buy_glaze(:honey) fails Refusal.too_dear
  expect studio.cash() == 0 and studio.clay == 130
}

test "an offer brings all its pieces, once, and pays nothing yet" {
  var studio = Studio()
  studio.accept(:ines, 3)
  expect studio.accept(:ines, 1) fails Refusal.no_offer
  expect studio.ledger.loans.keys() == [7, 8, 9] and studio.pots.size == 9
  expect studio.cash() == 120
  expect [7, 8, 9].all(id => studio.pots[id] == Pot { form: :bowl, glaze: :celadon })
  expect studio.week.offers.map(offer => offer.terms.owner) == [:tomo, :wren]
}

test "part of an offer leaves the rest in its place, on the same terms" {
  var studio = Studio()
  studio.accept(:tomo, 1)
  offers = Week.first().offers
  expect studio.week.offers == [offers[0], Offer { ..offers[1], count: 3 }, offers[2]]
  expect studio.ledger.loans.keys() == [7] and studio.ledger.terms(7) == offers[1].terms

  var at_once = Studio()
  at_once.accept(:tomo, 4)
  studio.accept(:tomo, 3)
  expect studio == at_once
}

test "at least one piece has to be taken, and no more than are left" {
  var studio = Studio()
  studio.accept(:tomo, 1)
  before = copy studio
  expect studio.accept(
    :tomo,
    each(Int.min_value(), -1, 0, 4, Int.max_value()),
  ) fails Refusal.count_out_of_range
  expect studio == before
}

test "upgrades come in order, and each is bought once" {
  var studio = studio_with_cash(5000)
  expect studio.upgrade(:chamber(:hill)) fails Refusal.not_next_upgrade
  studio.upgrade(:chamber(:arch))
  expect studio.upgrade(:chamber(:arch)) fails Refusal.not_next_upgrade
  expect studio.cash() == 4400 and studio.week.market.buyers(:mug) == 12
}

test "a swap that names the wrong pots says what's wrong with them" {
  var studio = Studio()
  studio.place(1, Spot { shelf: 0, x: 100, y: 100 })
  expect studio.swap(99, 1) fails Refusal.no_such_pot
  expect studio.swap(1, 1) fails Refusal.same_pot
  expect studio.swap(1, 2) fails Refusal.other_not_packed
}
