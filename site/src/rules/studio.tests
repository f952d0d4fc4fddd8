// The studios that tests start from. They're here because only this file may set a Studio's fields.
import random
import ./apprentice { pack_the_rest }
import ./trust { Trust, trusts_at }
import ./warnings { Warning }

pub data Equipment { chamber: Chamber, shelving: Shelving, burner: Burner, crew: Crew }

pub const first_equipment = Equipment {
  chamber: :backyard,
  shelving: :fireclay,
  burner: :hearth,
  crew: :alone,
}

// A new studio that has bought its way up to this equipment, and has `cash` left.
pub fn studio_with(equipment: Equipment, cash: Int) -> Studio {
  var studio = Studio { ..Studio(), own_money: 9000 }
  for it in Chamber.all[1..=Int(equipment.chamber)] { studio.upgrade(:chamber(it)) }
  for it in Shelving.all[1..=Int(equipment.shelving)] { studio.upgrade(:shelving(it)) }
  for it in Burner.all[1..=Int(equipment.burner)] { studio.upgrade(:burner(it)) }
  for it in Crew.all[1..=Int(equipment.crew)] { studio.upgrade(:crew(it)) }
  Studio { ..studio, own_money: cash }
}

pub fn studio_with_cash(cash: Int) -> Studio { studio_with(first_equipment, cash) }

pub fn with_trust(studio: Studio, levels: [Trust]) -> Studio {
  Studio { ..studio, trust: trusts_at(levels) }
}

pub fn with_luck(studio: Studio, luck: Int) -> Studio {
  var changed = copy studio
  changed.week.draft.luck = luck
  changed
}

pub fn with_offers(studio: Studio, offers: List<Offer>) -> Studio {
  Studio { ..studio, week: Week { ..studio.week, offers } }
}

// The studio as it would be with just these of its pots. None of its pieces may have been settled.
pub fn with_only(studio: Studio, is_kept: fn(Int) -> Bool) -> Studio {
  var ledger = Ledger()
  for id, loan in studio.ledger.loans {
    if is_kept(id) { ledger.sign(id, loan.terms) }
  }

  Studio { ..studio, pots: studio.pots.filter((id, _) => is_kept(id)), ledger }
}

pub fn take_every_offer(edit studio: Studio) {
  for offer in copy studio.week.offers { studio.accept(offer.terms.owner, offer.count) }
}

// A studio in its second week, which has taken every offer and thrown what it can of `pots`.
pub fn busy_studio(equipment: Equipment, pots: [Pot], seed: Int) -> Studio {
  var studio = studio_with(equipment, 9000)
  studio.end_week(seed)
  take_every_offer(edit studio)
  for pot in pots {
    if studio.hours_left() < pot.form.hours { break }
    studio.buy_clay()
    studio.buy_glaze(pot.glaze)
    studio.throw(pot)
  }

  studio
}

// A studio that has taken two weeks' offers, and has tried each pot in one place at random.
pub fn careless_studio(equipment: Equipment, seed: Int) -> Studio {
  var rng = random.new(seed), studio = busy_studio(equipment, [], seed)

  // Those who are about to be let down start out loyal, so that they still call in the next week.
  let_down = Warning(studio).counts.keys().map(concern => concern.owner)
  studio = with_trust(studio, Neighbor.all.map(it => Trust(if let_down.has(it) { 8 } else { 5 })))
  studio.end_week(rng.below(1_000_000))
  take_every_offer(edit studio)
  for id in studio.pots.keys() {
    spot = Spot {
      shelf: rng.below(equipment.shelving.count),
      x: rng.between(55, equipment.chamber.width - 55),
      y: rng.between(55, equipment.chamber.depth - 55),
    }

    studio.place(id, spot) catch _ { continue }
  }

  studio
}

// A hill kiln that holds this many mugs, all in good heat.
pub fn hill_kiln_with(mugs: Int) -> Studio {
  var studio = studio_with_cash(9000)
  while studio.upgrades().first() is some(upgrade) { studio.upgrade(upgrade) }
  while studio.pots.size < 100 {
    if studio.hours_left() == 0 { studio.end_week(1) }
    glaze = Glaze.all[2 + studio.pots.size % 3]
    studio.buy_clay()
    studio.buy_glaze(glaze)
    studio.throw(Pot { form: :mug, glaze })
  }

  pack_the_rest(edit studio)
  for id in studio.kiln.load.keys()[mugs..] { studio.take_out(id) }
  studio
}

test "the stock leaves out the neighbors' pieces, and the best firing outlasts a worse week" {
  var studio = Studio()
  studio.accept(:tomo, 4)
  expect studio.stock_of(:mug) == 6
  studio.place(1, Spot { shelf: 0, x: 385, y: 55 })
  for seed in 0..2 { studio.end_week(seed) }
  expect studio.best_firing() == 1
}
