import ./trust { Trust, trusts_at }

const cobalt_jug = Pot { form: :jug, glaze: :cobalt }

pub data Equipment { chamber: Chamber, shelving: Shelving, burner: Burner, crew: Crew }

// A new studio that has bought its way up to this equipment, and has `cash` left.
pub fn studio_with(equipment: Equipment, cash: Int) -> Studio {
  var studio = Studio { ..Studio(), own_money: 9000 }
  for it in Chamber.all[1..=Int(equipment.chamber)] { studio.upgrade(:chamber(it)) }
  for it in Shelving.all[1..=Int(equipment.shelving)] { studio.upgrade(:shelving(it)) }
  for it in Burner.all[1..=Int(equipment.burner)] { studio.upgrade(:burner(it)) }
  for it in Crew.all[1..=Int(equipment.crew)] { studio.upgrade(:crew(it)) }
  Studio { ..studio, own_money: cash }
}

pub fn with_trust(studio: Studio, levels: [Trust]) -> Studio {
  Studio { ..studio, trust: trusts_at(levels) }
}

pub fn with_luck(studio: Studio, luck: Int) -> Studio {
  var changed = copy studio
  changed.week.draft.luck = luck
  changed
}

pub fn with_offers(studio: Studio, offers: List<Offer>) -> Studio {
  Studio { ..studio, week: Week { ..studio.week, offers } }
}

// The studio as it would be with just these of its pots. None of its pieces may have been settled.
pub fn with_only(studio: Studio, is_kept: fn(Int) -> Bool) -> Studio {
  var ledger = Ledger()
  for id, loan in studio.ledger.loans {
    if is_kept(id) { ledger.sign(id, loan.terms) }
  }

  Studio { ..studio, pots: studio.pots.filter((id, _) => is_kept(id)), ledger }
}

test "a pot takes clay, a coat of glaze and time at the wheel" {
  var studio = Studio()
  studio.throw(cobalt_jug)
  expect (studio.clay, studio.coats_of(:cobalt), studio.hours_left()) == (7, 4, 12)
  expect studio.pots.get(7) == cobalt_jug and studio.cash() == 120
}

test "nothing is made without clay, glaze or time" {
  var studio = Studio()
  for _ in 0..3 { studio.throw(cobalt_jug) }
  expect studio.throw(cobalt_jug) fails Refusal.no_clay
  for _ in 0..2 { studio.buy_clay() }
  for _ in 0..2 { studio.throw(cobalt_jug) }
  expect studio.throw(cobalt_jug) fails Refusal.no_glaze
  studio.buy_glaze(:cobalt)
  for _ in 0..2 { studio.throw(cobalt_jug) }
  expect studio.throw(cobalt_jug) fails Refusal.no_time
  expect studio.pots.size == 13 and studio.cash() == 86
}

test "supplies can take the last dollar, but no more" {
  var studio = Studio()
  for _ in 0..12 { studio.buy_clay() }
  expect studio.buy_glaze(:honey) fails Refusal.too_dear
  expect studio.cash() == 0 and studio.clay == 130
}

test "an offer brings all its pieces, once, and pays nothing yet" {
  var studio = Studio()
  studio.accept(:ines, 3)
  expect studio.accept(:ines, 1) fails Refusal.gone
  expect studio.ledger.loans.keys() == [7, 8, 9] and studio.pots.size == 9
  expect studio.cash() == 120
  expect [7, 8, 9].all(id => studio.pots[id] == Pot { form: :bowl, glaze: :celadon })
  expect studio.week.offers.map(offer => offer.terms.owner) == [:tomo, :wren]
}

test "part of an offer leaves the rest in its place, on the same terms" {
  var studio = Studio()
  studio.accept(:tomo, 1)
  offers = Week.first().offers
  expect studio.week.offers == [offers[0], Offer { ..offers[1], count: 3 }, offers[2]]
  expect studio.ledger.loans.keys() == [7] and studio.ledger.terms(7) == offers[1].terms

  var at_once = Studio()
  at_once.accept(:tomo, 4)
  studio.accept(:tomo, 3)
  expect studio == at_once
}

test "at least one piece has to be taken, and no more than are left" {
  var studio = Studio()
  studio.accept(:tomo, 1)
  before = copy studio
  expect studio.accept(:tomo, each(Int.min_value(), -1, 0, 4, Int.max_value())) fails Refusal.gone
  expect studio == before
}

test "one mug burns as much wood as six" {
  mugs = each(1, 6)
  var studio = Studio()
  for id in 1..=mugs {
    studio.place(id, Spot { shelf: id % 3, x: 60 + id / 4 * 200, y: 60 })
  }

  studio.end_week(1)
  expect studio.books[0].wood == -150 and studio.books[0].pots == mugs
  expect studio.pots.size == 6 - mugs
}

test "a firing sells the studio's pots and settles the neighbors' pieces that are fired or due" {
  var studio = Studio()
  studio.accept(:ines, 3)
  studio.accept(:tomo, 4)
  studio.place(1, Spot { shelf: 0, x: 385, y: 55 })
  studio.place(7, Spot { shelf: 0, x: 190, y: 200 })
  studio.place(8, Spot { shelf: 0, x: 100, y: 75 })
  studio.end_week(1)

  // The honey mug is a prize. Of Inés's bowls one is a prize, one burned, and one was left out.
  lines = studio.last_report?.lines else panic("no report")
  expect lines.map(line => (line.id, line.fired?.heat, line.amount))
    == [(1, some(1198), 18), (7, some(1239), 18), (8, some(1308), -35), (9, none, -35)]
  expect studio.cash() == 120 + 18 + 18 - 70 - 150
  expect studio.pots.keys() == [2, 3, 4, 5, 6, 10, 11, 12, 13]
}

test "a week with no firing burns no wood and earns wages, but the neighbors won't wait" {
  var studio = Studio()
  studio.accept(:tomo, 4)
  studio.throw(cobalt_jug)
  var cash = List<Int>()
  for _ in 0..3 {
    studio.end_week(1)
    cash.push(studio.cash())
  }

  expect cash == [160, 160 + 40 - 4 * 30, 120]
  expect studio.pots.size == 7 and studio.hours_left() == 14
}

test "upgrades come in order, and each is bought once" {
  var studio = Studio { ..Studio(), own_money: 5000 }
  expect studio.upgrade(:chamber(:hill)) fails Refusal.gone
  studio.upgrade(:chamber(:arch))
  expect studio.upgrade(:chamber(:arch)) fails Refusal.gone
  expect studio.cash() == 4400 and studio.week.market.buyers(:mug) == 12
}

test "the stock leaves out the neighbors' pieces, and the best firing outlasts a worse week" {
  var studio = Studio()
  studio.accept(:tomo, 4)
  expect studio.stock_of(:mug) == 6
  studio.place(1, Spot { shelf: 0, x: 385, y: 55 })
  for seed in 0..2 { studio.end_week(seed) }
  expect studio.best_firing() == 1
}
