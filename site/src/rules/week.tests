test "the craze sells for 30% more, and the wanted form has twice the buyers" {
  market = Market { craze: :cobalt, wanted: :bowl, fame: 2 }
  expect market.price(Pot { form: :jug, glaze: :cobalt }, :fine) == 51
  expect market.price(Pot { form: :jug, glaze: :honey }, :fine) == 30
  expect Form.all.map(form => market.buyers(form)) == [12, 16, 6, 4, 4, 2]
}

test "each offer is from a different neighbor, is due soon, and costs more to spoil than it pays" (
  seed: Int,
  chamber: Chamber,
) {
  offers = Week.first().next(chamber, seed).offers
  expect Set.of(offers.map(offer => offer.terms.owner)).size
    == offers.size
    == [3, 4, 5][Int(chamber)]
  for offer in offers {
    expect offer.count >= 1 and 2 <= offer.terms.due <= 3
    expect 0 < offer.terms.fee < offer.terms.compensation
  }
}

test "the weeks differ in their luck, their deadlines and the wall that has the hot spot" {
  weeks = List.filled_by(50, seed => Week.first().next(:backyard, seed))
  expect weeks.any(week => week.draft.luck < -80) and weeks.any(week => week.draft.luck > 80)
  expect Set.of(weeks.map(week => week.offers[0].terms.due)) == Set.of([2, 3])
  at_back = weeks.map(week => (week.draft.hot_spot.along < 50, week.draft.cool_spot.along < 50))
  expect Set.of(at_back) == Set.of([(true, false), (false, true)])
}
