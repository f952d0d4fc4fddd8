import ./trust { trusts_at }

test "the craze sells for 30% more, and the wanted form has twice the buyers" {
  market = Market { craze: :cobalt, wanted: :bowl, fame: 2 }
  expect market.price(Pot { form: :jug, glaze: :cobalt }, :fine) == 51
  expect market.price(Pot { form: :jug, glaze: :honey }, :fine) == 30
  expect Form.all.map(form => market.buyers(form)) == [12, 16, 6, 4, 4, 2]
}

test "each offer is from a different neighbor, is due soon, and costs more to spoil than it pays" (
  seed: Int,
  chamber: Chamber,
) {
  offers = Week.first().next(chamber, Trusts(), seed).offers
  expect Set.of(offers.map(offer => offer.terms.owner)).size
    == offers.size
    == [3, 4, 5][Int(chamber)]
  for offer in offers {
    expect offer.count >= 1 and 2 <= offer.terms.due <= 3
    expect 0 < offer.terms.fee < offer.terms.compensation
  }
}

test "the weeks differ in their luck, their deadlines and the wall that has the hot spot" {
  weeks = List.filled_by(50, seed => Week.first().next(:backyard, Trusts(), seed))
  expect weeks.any(week => week.draft.luck < -80) and weeks.any(week => week.draft.luck > 80)
  expect Set.of(weeks.map(week => week.offers[0].terms.due)) == Set.of([2, 3])
  at_back = weeks.map(week => (week.draft.hot_spot.along < 50, week.draft.cool_spot.along < 50))
  expect Set.of(at_back) == Set.of([(true, false), (false, true)])
}

fn offers_at(levels: [Trust], chamber: Chamber, seed: Int) -> List<Offer> {
  Week.first().next(chamber, trusts_at(levels), seed).offers
}

fn callers_at(levels: List<Trust>) -> Int { offers_at(levels, :backyard, 1).size }

test callers_at {
  [8, 8, 9, 9, 10, 10] => 6
  [3, 4, 5, 6, 7, 8]   => 4
  [0, 1, 2, 2, 3, 7]   => 2
  [0, 0, 1, 1, 2, 2]   => 0
}

test "the loyal all call, the wary never do, and the usual number of the friendly do" (
  levels: [Trust; 6],
  chamber: Chamber,
  seed: Int,
) {
  callers = offers_at(levels, chamber, seed).map(offer => levels[Int(offer.terms.owner)])
  expect callers.count(trust => trust <= 2) == 0
  expect callers.count(trust => trust >= 8) == levels.count(trust => trust >= 8)
  expect callers.count(trust => 3 <= trust <= 7)
    == min([3, 4, 5][Int(chamber)], levels.count(trust => 3 <= trust <= 7))
}

test "trust changes only an offer's fee, and a loyal neighbor's week" (
  owner: Neighbor,
  trust: Trust,
  chamber: Chamber,
  seed: Int,
) {
  var first = random.new(seed), second = random.new(seed)
  var expected = random_offer(edit first, owner, 5, 2, chamber.fame)
  expected.terms.fee = (expected.terms.fee * (5 + trust) + 5) / 10
  if trust >= 8 { expected.terms.due += 1 }
  expect random_offer(edit second, owner, trust, 2, chamber.fame) == expected
}
