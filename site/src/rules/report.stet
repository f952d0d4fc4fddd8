// A week's accounts: what became of each pot, and what it earned or cost.
import json { Json }
import ./firing { Fired }
import ./kiln { Kiln }
import ./ledger { Ledger, Loan, Neighbor, Terms }
import ./pots { Form, Pot }
import ./trust { TrustChange }
import ./week { Market }

// The game is won by a firing with this many fine or prize pots.
pub const full_kiln = 60

// A week without a firing is spent on odd jobs, so nobody is ever stuck for good.
pub const idle_wages = 40

pub type Fate = sold | half_price | scrapped | returned(Neighbor) | compensated(Neighbor)

// `fired` is none for a neighbor's piece that missed its week.
pub data Line { key id: Int, pot: Pot, fired: Fired?, fate: Fate, amount: Int }

// `kiln` is as it was fired, and is empty for a week that had no firing.
pub data Report {
  week: Int,
  kiln: Kiln,
  drift: Int,
  lines: List<Line>,
  trust_changes: List<TrustChange> = [],
}

pub Report is Json

// The figures that outlast a report. Costs are negative.
pub data Totals {
  week: Int,
  pots: Int,
  good_pots: Int,
  sales: Int,
  rent: Int,
  compensation: Int,
  wood: Int,
  wages: Int,
}

pub Totals is Json

pub spec fn times_listed(lines: [Line], id: Int) -> Int { lines.count(line => line.id == id) }

// Whether this is right for one of the studio's own pots, however many buyers there were.
pub spec fn Line.is_at_market_price(self, market: Market) -> Bool {
  fired = @fired else return false
  price = market.price(@pot, fired.grade())
  if fired.grade() == :waster { return @fate == :scrapped and @amount == 0 }
  (@fate == :sold and @amount == price) or (@fate == :half_price and @amount == (price + 1) / 2)
}

// Whether this is right for a neighbor's piece that has been settled.
pub spec fn Line.is_as_agreed(self, terms: Terms) -> Bool {
  if @fired?.grade() is some(:fine | :prize) {
    @fate == :returned(terms.owner) and @amount == terms.fee
  } else {
    @fate == :compensated(terms.owner) and @amount == -terms.compensation
  }
}

// The studio's own pots go to market. The buyers take the dearest of each form, and the rest go
// for half their price, rounded up.
pub fn market_lines(results: Map<Int, Fired>, ledger: Ledger, market: Market) -> List<Line> {
  claim every id: Int {
    times_listed(result, id) == Int(results.has(id) and not ledger.loans.has(id))
  }

  claim every line in result {
    line.fired == results.get(line.id)
      and line.fired?.pot == line.pot
      and not ledger.loans.has(line.id)
  }

  claim every line in result { line.is_at_market_price(market) }
  claim neighbors_total(result) == 0

  var own = results.filter((id, _) => not ledger.loans.has(id)).into_list()
  own.sort_by(((id, fired)) => (-market.price(fired.pot, fired.grade()), id))

  var lines = List<Line>(), offered = Map<Form, Int>()
  for at, (id, fired) in own {
    invariant every other: Int {
      times_listed(lines, other) == own[..at].count(it => it.0 == other)
    }

    pot = fired.pot
    price = market.price(pot, fired.grade())
    offered.increment(pot.form)
    has_buyer = offered[pot.form] <= market.buyers(pot.form)
    fate: Fate = if fired.grade() == :waster {
      :scrapped
    } else if has_buyer {
      :sold
    } else {
      :half_price
    }

    lines.push(Line {
      id,
      pot,
      fired,
      fate,
      amount: if has_buyer { price } else { price.ceil_div(2) },
    })
  }

  lines
}

// What a piece brings in when `week` ends, worked out from its terms, its glaze and its heat.
pub spec fn owed(loan: Loan, fired: Fired?, week: Int) -> Int {
  if loan.outcome != :held { return 0 }
  piece = fired else return if loan.terms.due <= week { -loan.terms.compensation } else { 0 }
  glaze = piece.pot.glaze
  if (piece.heat - glaze.ideal).abs() <= 2 * glaze.leeway {
    loan.terms.fee
  } else {
    -loan.terms.compensation
  }
}

pub spec fn settlement(ledger: Ledger, results: Map<Int, Fired>, week: Int) -> Int {
  ledger.loans.entry_list().sum(entry => owed(entry.value, results.get(entry.key), week))
}

pub spec fn neighbors_total(lines: [Line]) -> Int {
  lines.sum(line => if line.fate is :returned(_) | :compensated(_) { line.amount } else { 0 })
}

// The neighbors' pieces that are settled when `week` ends.
pub fn neighbor_lines(
  pots: Map<Int, Pot>,
  results: Map<Int, Fired>,
  ledger: Ledger,
  week: Int,
) -> List<Line> {
  proved require every id, loan in ledger.loans { loan.outcome != :held or pots.has(id) }
  claim every id: Int {
    times_listed(result, id) == Int(ledger.falls_due(id, week, results.has(id)))
  }

  claim every line in result {
    line.fired == results.get(line.id)
      and pots.get(line.id) == line.pot
      and ledger.terms(line.id) is some(terms)
      and line.is_as_agreed(terms)
  }

  claim neighbors_total(result) == settlement(ledger, results, week)

  var lines = List<Line>()
  for id, held in ledger.loans {
    invariant neighbors_total(lines)
        + _rest.entry_list().sum(entry => owed(entry.value, results.get(entry.key), week))
      == settlement(ledger, results, week)

    if held.outcome != :held { continue }
    (pot, fired) = (pots[id], results.get(id))
    loan = held.after(week, fired?.grade())
    fate: Fate = match loan.outcome {
      :held => continue
      :returned => :returned(loan.terms.owner)
      :compensated => :compensated(loan.terms.owner)
    }

    lines.push(Line { id, pot, fired, fate, amount: loan.payment() })
  }

  lines
}

pub fn Report.was_fired(self) -> Bool { not @kiln.load.is_empty() }

pub fn Report.totals(self) -> Totals {
  // The wood is the same for one pot as for a hundred.
  claim if @kiln.load.is_empty() {
    result.wood == 0 and result.wages == idle_wages
  } else {
    result.wood == -@kiln.chamber.wood and result.wages == 0
  }

  // Each line's money is counted once.
  claim result.rent == @lines.sum(line => if line.fate is :returned(_) { line.amount } else { 0 })
  claim result.rent + result.compensation == neighbors_total(@lines)
  claim if every line in @lines { line.fate != :scrapped or line.amount == 0 } {
    result.sales + result.rent + result.compensation == @lines.sum(line => line.amount)
  }

  Totals {
    week: @week,
    pots: @kiln.load.size,
    good_pots: @lines.count(line => line.fired is some(fired) and fired.grade().is_good()),
    sales: @sum_of(fate => fate is :sold | :half_price),
    rent: @sum_of(fate => fate is :returned(_)),
    compensation: @sum_of(fate => fate is :compensated(_)),
    wood: if @was_fired() { -@kiln.chamber.wood } else { 0 },
    wages: if @was_fired() { 0 } else { idle_wages },
  }
}

fn Report.sum_of(self, counts: fn(Fate) -> Bool) -> Int {
  @lines.sum(line => if counts(line.fate) { line.amount } else { 0 })
}

pub fn Totals.profit(self) -> Int { @sales + @rent + @compensation + @wood + @wages }

pub fn Totals.is_full_kiln(self) -> Bool { @good_pots >= full_kiln }
