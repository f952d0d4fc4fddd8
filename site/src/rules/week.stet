// What each week brings: the wind, the market and the neighbors' offers.
import json { Json }
import random { Rng }
import ./equipment { Chamber }
import ./heat { Center, Draft }
import ./ledger { Neighbor, Terms }
import ./pots { Form, Glaze, Grade, Pot }
import ./trust { Trust, Trusts, extra_weeks, fee_at }

pub const craze_bonus = 30  // This is a percentage of the price.

// The `craze` sells for more, and the `wanted` form has twice its usual buyers.
pub data Market { craze: Glaze, wanted: Form, fame: Int }

// The most that a neighbor brings is four small pots for each point of the largest kiln's fame.
const most_pieces = 4 * Chamber.hill.fame

// Some identical pieces, of which the studio may take any number.
pub data Offer { pot: Pot, count: Int, terms: Terms }

pub data Week { number: Int, draft: Draft, market: Market, offers: List<Offer> }
pub Week is Json

table usual_buyers(form: Form) -> Int {
  :mug            => 6
  :bowl           => 4
  :plate          => 3
  :teapot or :jug => 2
  :vase           => 1
}

// How many pots of this form sell at their full price.
pub fn Market.buyers(self, form: Form) -> Int {
  usual_buyers(form) * @fame * (if form == @wanted { 2 } else { 1 })
}

pub fn Market.price(self, pot: Pot, grade: Grade) -> Int {
  value = pot.value(grade)
  if pot.glaze == @craze { value + (value * craze_bonus + 50) / 100 } else { value }
}

// Whether a neighbor could make this offer in `week`.
pub fn Offer.is_sound(self, week: Int, trust: Trusts) -> Bool {
  1 <= @count <= most_pieces and @terms.has_prices() and @terms.is_due_soon(week, trust)
}

// Every game opens with the same gentle week.
pub fn Week.first() -> Week {
  Week {
    number: 1,
    draft: Draft {
      hot_spot: Center { across: 25, along: 25 },
      cool_spot: Center { across: 70, along: 80 },
      luck: 25,
    },
    market: Market { craze: :cobalt, wanted: :bowl, fame: 1 },
    offers: [
      Offer {
        pot: Pot { form: :bowl, glaze: :celadon },
        count: 3,
        terms: Terms { owner: :ines, fee: 18, compensation: 35, due: 1 },
      },
      Offer {
        pot: Pot { form: :mug, glaze: :tenmoku },
        count: 4,
        terms: Terms { owner: :tomo, fee: 16, compensation: 30, due: 2 },
      },
      Offer {
        pot: Pot { form: :vase, glaze: :oxblood },
        count: 1,
        terms: Terms { owner: :wren, fee: 85, compensation: 160, due: 1 },
      },
    ],
  }
}

pub fn Week.next(self, chamber: Chamber, trust: Trusts, seed: Int) -> Week {
  claim result.number == @number + 1
  claim result.market.fame == chamber.fame
  claim every offer in result.offers { offer.is_sound(result.number, trust) }
  claim result.offers.all_distinct(offer => offer.terms.owner)

  // The wary never call, the loyal all do, and so do as many of the friendly as the kiln draws.
  spec loyal = Neighbor.all.count(neighbor => trust.of(neighbor) >= 8)
  spec friendly = Neighbor.all.count(neighbor => 3 <= trust.of(neighbor) <= 7)
  claim every offer in result.offers { trust.of(offer.terms.owner) >= 3 }
  claim every neighbor: Neighbor {
    trust.of(neighbor) < 8 or any offer in result.offers { offer.terms.owner == neighbor }
  }

  claim result.offers.size == loyal + min(friendly, 2 + chamber.fame)

  // A loyal neighbor's pieces are never due at once.
  claim every offer in result.offers {
    trust.of(offer.terms.owner) < 8 or offer.terms.due > result.number
  }

  var rng = random.new(seed)
  number = @number + 1
  draft = random_draft(edit rng)
  market = Market {
    craze: pick(edit rng, Glaze.all),
    wanted: pick(edit rng, Form.all),
    fame: chamber.fame,
  }

  callers = trust.who_are(:loyal) + rng.sample(trust.who_are(:friendly), 2 + chamber.fame)
  var offers = List<Offer>()
  for at, owner in callers {
    invariant offers.size == at and every i, offer in offers { offer.terms.owner == callers[i] }

    offers.push(random_offer(edit rng, owner, trust.of(owner), number, chamber.fame))
  }

  Week { number, draft, market, offers }
}

fn pick<T: Copy>(edit rng: Rng, choices: [T]) -> T { choices[rng.below(choices.size)] }

// The two spots lie along opposite walls, so that they never cancel each other.
fn random_draft(edit rng: Rng) -> Draft {
  (back, front) = (rng.between(10, 35), rng.between(65, 90))
  (hot, cool) = if rng.chance(0.5) { (back, front) } else { (front, back) }
  Draft {
    hot_spot: Center { across: rng.between(20, 65), along: hot },
    cool_spot: Center { across: rng.between(25, 85), along: cool },
    luck: rng.between(-100, 100),
  }
}

fn random_offer(edit rng: Rng, owner: Neighbor, trust: Trust, week: Int, fame: Int) -> Offer {
  form = if rng.chance(0.6) { owner.form } else { pick(edit rng, Form.all) }
  glaze = if rng.chance(0.7) { owner.glaze } else { pick(edit rng, Glaze.all) }
  pot = Pot { form, glaze }
  terms = Terms {
    owner,
    fee: fee_at(trust, pot.value(:fine) * rng.between(60, 95) / 100),
    compensation: pot.value(:fine) * rng.between(120, 180) / 100,
    due: week + rng.below(2) + extra_weeks(trust),
  }

  Offer { pot, count: (rng.between(2, 4) * fame).ceil_div(form.hours.pow(2)), terms }
}
