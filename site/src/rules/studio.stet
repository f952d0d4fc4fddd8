// The whole game, and the rules that it always keeps. Only this file and its parts can change it.
part studio_moves, week_end

import json { Json }
import ./equipment { Burner, Chamber, Crew, Shelving, Upgrade }
import ./firing { Fired, fire, heat_at }
import ./heat { forecast }
import ./kiln { Kiln, Placed, Spot }
import ./ledger { Ledger, Neighbor }
import ./pots { Form, Glaze, Grade, Pot }
import ./report {
  Report, Totals, market_lines, idle_wages, neighbor_lines, neighbors_total, owed, settlement,
  times_listed,
}
import ./trust { Trusts }
import ./week { Offer, Week }
import ./week_end_proof { ledger_pays_what_is_owed }

pub const bag_weight = 10
pub const bag_price = 10
pub const coats_in_jar = 5

pub type Studio {
  // All the money but the neighbors' fees and compensation, which are read from the ledger.
  own_money: Int,
  next_id: Int,
  pub readonly week: Week,
  pub readonly hours_used: Int,
  pub readonly clay: Int,
  coats: Map<Glaze, Int>,
  // Every unfired pot, whoever owns it. Those that aren't in the kiln are on the bench.
  pub readonly pots: Map<Int, Pot>,
  pub readonly kiln: Kiln,
  pub readonly burner: Burner,
  pub readonly crew: Crew,
  pub readonly ledger: Ledger,
  pub readonly last_report: Report? = none,
  pub readonly books: List<Totals> = [],
  pub readonly trust: Trusts = Trusts(),
}
  // The kiln holds only the studio's pots, each at its true size.
  claim every id, placed in @kiln.load { @pots.get(id)?.form == placed.form }
  // A neighbor's piece is here for just as long as it's unsettled, and that's never past its week.
  claim every id, loan in @ledger.loans { @pots.has(id) == (loan.outcome == :held) }
  claim every _, loan in @ledger.loans {
    loan.outcome != :held or loan.terms.is_due_soon(@week.number, @trust)
  }
  // Every piece has a price each way, whether it's been taken in or is only on offer.
  claim every _, loan in @ledger.loans { loan.terms.has_prices() }
  claim every offer in @week.offers { offer.is_sound(@week.number, @trust) }
  // An offer is taken by its owner's name, so no neighbor makes two.
  // allow(slow-guard): There are only six neighbors, so this stops by the seventh offer.
  claim every later, offer in @week.offers {
    every earlier in 0..later { @week.offers[earlier].terms.owner != offer.terms.owner }
  }
  // No id is used twice.
  claim every id, _ in @pots { id < @next_id }
  claim every id, _ in @ledger.loans { id < @next_id }
  // Nothing is made from clay, glaze or time that the studio doesn't have.
  claim @clay >= 0 and 0 <= @hours_used <= @crew.hours
  claim every _, coats in @coats { coats >= 0 }
  claim @week.market.fame == @kiln.chamber.fame
  // The books have each week that has ended, once and in order.
  claim @books.size + 1 == @week.number
  claim every index, totals in @books { totals.week == index + 1 }
  // Over the whole game, the books have just the fees and compensation that the ledger has.
  claim @books.sum(totals => totals.rent + totals.compensation) == @ledger.as_agreed()
  // The last report is of the books' last week, adds up to its money, and lists no pot twice. This
  // leaves out the wood and the grades, so that their tables can change without refusing old saves.
  claim @last_report?.week == @books.last()?.week
  claim if @last_report is some(report) and @books.last() is some(totals) {
    report.lines.sum(line => line.amount) == totals.sales + totals.rent + totals.compensation
  }
  // allow(slow-guard): A report has a line for each pot, and a kiln holds about a hundred.
  claim if @last_report is some(report) {
    every line in report.lines { report.lines.count(other => other.id == line.id) <= 1 }
  }

pub Studio is Json

// A new studio has six mugs on its bench, which won't pay for a firing.
pub fn Studio.new() -> Studio {
  var studio = Studio {
    own_money: 120,
    next_id: 1,
    week: Week.first(),
    hours_used: 0,
    clay: bag_weight,
    coats: Map.of([Glaze.honey, Glaze.cobalt], glaze => (glaze, coats_in_jar)),
    pots: Map(),
    kiln: Kiln(),
    burner: :hearth,
    crew: :alone,
    ledger: Ledger(),
  }

  for glaze in [Glaze.honey, :honey, :cobalt, :cobalt, :celadon, :celadon] {
    studio.add_own(Pot { form: :mug, glaze })
  }

  studio
}

pub fn Studio.cash(self) -> Int { @own_money + @ledger.balance() }

pub fn Studio.hours_left(self) -> Int { @crew.hours - @hours_used }

pub fn Studio.coats_of(self, glaze: Glaze) -> Int { @coats.get(glaze) else 0 }

// How many unfired pots of this form the studio owns.
pub fn Studio.stock_of(self, form: Form) -> Int {
  @pots.count((id, pot) => pot.form == form and not @ledger.loans.has(id))
}

// Whether this is a neighbor's piece that has to be fired this week.
pub fn Studio.is_due(self, id: Int) -> Bool { @ledger.terms(id)?.due == @week.number }

// The next step up for each kind of equipment that has one.
pub fn Studio.upgrades(self) -> List<Upgrade> {
  var next = List<Upgrade>()
  if Shelving.all.get(Int(@kiln.shelving) + 1) is some(it) { next.push(:shelving(it)) }
  if Burner.all.get(Int(@burner) + 1) is some(it) { next.push(:burner(it)) }
  if Crew.all.get(Int(@crew) + 1) is some(it) { next.push(:crew(it)) }
  if Chamber.all.get(Int(@kiln.chamber) + 1) is some(it) { next.push(:chamber(it)) }
  next
}

// The most good pots that any firing has given.
pub fn Studio.best_firing(self) -> Int { @books.map(totals => totals.good_pots).max() else 0 }

// Whether every pot is still here with its form, glaze and owner, and every loan is as it was.
pub spec fn Studio.keeps_pieces_of(self, before: Studio) -> Bool {
  (every id, pot in before.pots {
    @pots.get(id) == pot and @ledger.loans.has(id) == before.ledger.loans.has(id)
  }) and (every id, loan in before.ledger.loans { @ledger.loans.get(id) == loan })
}

// Whether nothing but the kiln has changed.
pub spec fn Studio.is_repacking_of(self, before: Studio) -> Bool {
  identical(self, Studio { ..before, kiln: @kiln })
}
