import ./trust { Trust, trusts_at }

pub data Equipment { chamber: Chamber, shelving: Shelving, burner: Burner, crew: Crew }

// A new studio that has bought its way up to this equipment, and has `cash` left.
pub fn studio_with(equipment: Equipment, cash: Int) -> Studio {
  var studio = Studio { ..Studio(), own_money: 9000 }
  for it in Chamber.all[1..=Int(equipment.chamber)] { studio.upgrade(:chamber(it)) }
  for it in Shelving.all[1..=Int(equipment.shelving)] { studio.upgrade(:shelving(it)) }
  for it in Burner.all[1..=Int(equipment.burner)] { studio.upgrade(:burner(it)) }
  for it in Crew.all[1..=Int(equipment.crew)] { studio.upgrade(:crew(it)) }
  Studio { ..studio, own_money: cash }
}

pub fn with_trust(studio: Studio, levels: [Trust]) -> Studio {
  Studio { ..studio, trust: trusts_at(levels) }
}

pub fn with_luck(studio: Studio, luck: Int) -> Studio {
  var changed = copy studio
  changed.week.draft.luck = luck
  changed
}

pub fn with_offers(studio: Studio, offers: List<Offer>) -> Studio {
  Studio { ..studio, week: Week { ..studio.week, offers } }
}

// The studio as it would be with just these of its pots. None of its pieces may have been settled.
pub fn with_only(studio: Studio, is_kept: fn(Int) -> Bool) -> Studio {
  var ledger = Ledger()
  for id, loan in studio.ledger.loans {
    if is_kept(id) { ledger.sign(id, loan.terms) }
  }

  Studio { ..studio, pots: studio.pots.filter((id, _) => is_kept(id)), ledger }
}

test "the stock leaves out the neighbors' pieces, and the best firing outlasts a worse week" {
  var studio = Studio()
  studio.accept(:tomo, 4)
  expect studio.stock_of(:mug) == 6
  studio.place(1, Spot { shelf: 0, x: 385, y: 55 })
  for seed in 0..2 { studio.end_week(seed) }
  expect studio.best_firing() == 1
}
