// The whole game, and each move that a player can make in it.
import json { Json }
import ./equipment { Burner, Chamber, Crew, Shelving, Upgrade }
import ./firing { Fired, fire, heat_at }
import ./heat { forecast }
import ./kiln { Kiln, Placed, Spot }
import ./ledger { Ledger, Neighbor }
import ./pots { Form, Glaze, Grade, Pot }
import ./report {
  Report, Totals, market_lines, idle_wages, neighbor_lines, neighbors_total, owed, settlement,
  times_listed,
}
import ./trust { Trusts }
import ./week { Offer, Week }

pub const bag_weight = 10
pub const bag_price = 10
pub const coats_in_jar = 5

pub type Refusal = too_dear | no_time | no_clay | no_glaze | gone

pub type Studio {
  // All the money but the neighbors' fees and compensation, which are read from the ledger.
  own_money: Int,
  next_id: Int,
  pub readonly week: Week,
  pub readonly hours_used: Int,
  pub readonly clay: Int,
  coats: Map<Glaze, Int>,
  // Every unfired pot, whoever owns it. Those that aren't in the kiln are on the bench.
  pub readonly pots: Map<Int, Pot>,
  pub readonly kiln: Kiln,
  pub readonly burner: Burner,
  pub readonly crew: Crew,
  pub readonly ledger: Ledger,
  pub readonly last_report: Report? = none,
  pub readonly books: List<Totals> = [],
  pub readonly trust: Trusts = Trusts(),
}
  // The kiln holds only the studio's pots, each at its true size.
  claim every id, placed in @kiln.load { @pots.get(id)?.form == placed.form }
  // A neighbor's piece is here for just as long as it's unsettled, and that's never past its week.
  claim every id, loan in @ledger.loans { @pots.has(id) == (loan.outcome == :held) }
  claim every _, loan in @ledger.loans {
    loan.outcome != :held or loan.terms.is_due_soon(@week.number, @trust)
  }
  // Every piece has a price each way, whether it's been taken in or is only on offer.
  claim every _, loan in @ledger.loans { loan.terms.has_prices() }
  claim every offer in @week.offers { offer.is_sound(@week.number, @trust) }
  // An offer is taken by its owner's name, so no neighbor makes two.
  // allow(slow-guard): There are only six neighbors, so this stops by the seventh offer.
  claim every later, offer in @week.offers {
    every earlier in 0..later { @week.offers[earlier].terms.owner != offer.terms.owner }
  }
  // No id is used twice.
  claim every id, _ in @pots { id < @next_id }
  claim every id, _ in @ledger.loans { id < @next_id }
  // Nothing is made from clay, glaze or time that the studio doesn't have.
  claim @clay >= 0 and 0 <= @hours_used <= @crew.hours
  claim every _, coats in @coats { coats >= 0 }
  claim @week.market.fame == @kiln.chamber.fame
  // The books have each week that has ended, once and in order.
  claim @books.size + 1 == @week.number
  claim every index, totals in @books { totals.week == index + 1 }
  // Over the whole game, the books have just the fees and compensation that the ledger has.
  claim @books.sum(totals => totals.rent + totals.compensation) == @ledger.as_agreed()
  // The last report is of the books' last week, adds up to its money, and lists no pot twice. This
  // leaves out the wood and the grades, so that their tables can change without refusing old saves.
  claim @last_report?.week == @books.last()?.week
  claim if @last_report is some(report) and @books.last() is some(totals) {
    report.lines.sum(line => line.amount) == totals.sales + totals.rent + totals.compensation
  }
  // allow(slow-guard): A report has a line for each pot, and a kiln holds about a hundred.
  claim if @last_report is some(report) {
    every line in report.lines { report.lines.count(other => other.id == line.id) <= 1 }
  }

pub Studio is Json

// A new studio has six mugs on its bench, which won't pay for a firing.
pub fn Studio.new() -> Studio {
  var studio = Studio {
    own_money: 120,
    next_id: 1,
    week: Week.first(),
    hours_used: 0,
    clay: bag_weight,
    coats: Map.of([Glaze.honey, Glaze.cobalt], glaze => (glaze, coats_in_jar)),
    pots: Map(),
    kiln: Kiln(),
    burner: :hearth,
    crew: :alone,
    ledger: Ledger(),
  }

  for glaze in [Glaze.honey, :honey, :cobalt, :cobalt, :celadon, :celadon] {
    studio.add_own(Pot { form: :mug, glaze })
  }

  studio
}

pub fn Studio.cash(self) -> Int { @own_money + @ledger.balance() }

pub fn Studio.hours_left(self) -> Int { @crew.hours - @hours_used }

pub fn Studio.coats_of(self, glaze: Glaze) -> Int { @coats.get(glaze) else 0 }

// How many unfired pots of this form the studio owns.
pub fn Studio.stock_of(self, form: Form) -> Int {
  @pots.count((id, pot) => pot.form == form and not @ledger.loans.has(id))
}

// Whether this is a neighbor's piece that has to be fired this week.
pub fn Studio.is_due(self, id: Int) -> Bool { @ledger.terms(id)?.due == @week.number }

// The most good pots that any firing has given.
pub fn Studio.best_firing(self) -> Int { @books.map(totals => totals.good_pots).max() else 0 }

// Whether every pot is still here with its form, glaze and owner, and every loan is as it was.
pub spec fn Studio.keeps_pieces_of(self, before: Studio) -> Bool {
  (every id, pot in before.pots {
    @pots.get(id) == pot and @ledger.loans.has(id) == before.ledger.loans.has(id)
  }) and (every id, loan in before.ledger.loans { @ledger.loans.get(id) == loan })
}

// Whether nothing but the kiln has changed.
pub spec fn Studio.is_repacking_of(self, before: Studio) -> Bool {
  identical(self, Studio { ..before, kiln: @kiln })
}

fn Studio.pay(edit self, price: Int) {
  claim succeeds == (old @cash() >= price)
  claim if fails { identical(self, old self) } else { @cash() == old @cash() - price }

  if @cash() < price { fail Refusal.too_dear }
  @own_money -= price
}

pub fn Studio.buy_clay(edit self) {
  claim succeeds == (old @cash() >= bag_price)
  claim if succeeds { @clay == old @clay + bag_weight }

  @pay(bag_price)
  @clay += bag_weight
}

pub fn Studio.buy_glaze(edit self, glaze: Glaze) {
  claim succeeds == (old @cash() >= glaze.jar_price)
  claim if succeeds { @coats_of(glaze) == old @coats_of(glaze) + coats_in_jar }

  @pay(glaze.jar_price)
  @coats.get_or_insert(glaze, 0) += coats_in_jar
}

// The next step up for each kind of equipment that has one.
pub fn Studio.upgrades(self) -> List<Upgrade> {
  var next = List<Upgrade>()
  if Shelving.all.get(Int(@kiln.shelving) + 1) is some(it) { next.push(:shelving(it)) }
  if Burner.all.get(Int(@burner) + 1) is some(it) { next.push(:burner(it)) }
  if Crew.all.get(Int(@crew) + 1) is some(it) { next.push(:crew(it)) }
  if Chamber.all.get(Int(@kiln.chamber) + 1) is some(it) { next.push(:chamber(it)) }
  next
}

pub fn Studio.upgrade(edit self, upgrade: Upgrade) {
  claim if fails { identical(self, old self) } else { @cash() == old @cash() - upgrade.price() }
  claim if succeeds {
    match upgrade {
      :shelving(shelving) => @kiln.shelving == shelving and @kiln.chamber == old @kiln.chamber
      :burner(burner) => @burner == burner
      :crew(crew) => @crew == crew
      :chamber(chamber) => @kiln.chamber == chamber and @kiln.shelving == old @kiln.shelving
    }
  }

  // No upgrade moves a pot, or sends one back to the bench.
  claim every id: Int { @kiln.load.get(id) == (old @kiln).load.get(id) }

  if not @upgrades().has(upgrade) { fail Refusal.gone }
  @pay(upgrade.price())
  match upgrade {
    :shelving(shelving) => @kiln.refit(@kiln.chamber, shelving)
    :burner(burner) => @burner = burner
    :crew(crew) => @crew = crew
    :chamber(chamber) => {
      @kiln.refit(chamber, @kiln.shelving)
      @week.market.fame = chamber.fame
    }
  }
}

// What the studio lacks to make this pot, if anything.
pub fn Studio.lack_for(self, pot: Pot) -> Refusal? {
  if @hours_left() < pot.form.hours { return :no_time }
  if @clay < pot.form.clay { return :no_clay }
  if @coats_of(pot.glaze) < 1 { return :no_glaze }
  none
}

pub fn Studio.throw(edit self, pot: Pot) {
  spec before = old self
  claim succeeds
    == (before.hours_used + pot.form.hours <= before.crew.hours
      and pot.form.clay <= before.clay
      and before.coats_of(pot.glaze) > 0)
  claim if fails { identical(self, before) }

  // It makes just that pot, and uses up its clay, a coat of its glaze and its hours.
  claim if succeeds {
    @pots.size == before.pots.size + 1
      and @clay == before.clay - pot.form.clay
      and @coats_of(pot.glaze) == before.coats_of(pot.glaze) - 1
      and @hours_used == before.hours_used + pot.form.hours
  }

  claim every id, made in @pots { before.pots.has(id) or made == pot }

  if @lack_for(pot) is some(lack) { fail lack }
  @hours_used += pot.form.hours
  @clay -= pot.form.clay
  @coats[pot.glaze] -= 1
  @add_own(pot)
}

fn Studio.add_own(edit self, pot: Pot) {
  @pots[@next_id] = pot
  @next_id += 1
}

// Takes in `count` of a neighbor's pieces, on the terms that they offered.
pub fn Studio.accept(edit self, owner: Neighbor, count: Int) {
  spec offered = (old @week).offers.first_where(offer => offer.terms.owner == owner)
  spec before = old self
  claim succeeds == (offered is some(whole) and 1 <= count <= whole.count)
  claim if fails { identical(self, before) }
  claim @keeps_pieces_of(before) and @cash() == before.cash()

  // As many pots arrive as were taken. Each has the offer's form and glaze, and a loan of its own.
  claim if succeeds { @pots.size == before.pots.size + count }
  claim every id, pot in @pots {
    before.pots.has(id) or (offered?.pot == pot and @ledger.loans.has(id))
  }

  claim every id, loan in @ledger.loans {
    before.ledger.loans.has(id) or (offered?.terms == loan.terms and loan.outcome == :held)
  }

  // Just the rest of the pieces stay on offer, on the same terms, and no other offer changes.
  claim if succeeds
      and before.week.offers.find_where(it => it.terms.owner == owner) is some(index) {
    was = before.week.offers
    if count == was[index].count {
      @week.offers == was[..index] + was[index + 1..]
    } else {
      @week.offers
        == was[..index]
          + [Offer { ..was[index], count: was[index].count - count }]
          + was[index + 1..]
    }
  }

  at = @week.offers.find_where(offer => offer.terms.owner == owner) else fail Refusal.gone
  offer = copy @week.offers[at]
  if not (1 <= count <= offer.count) { fail Refusal.gone }
  if count == offer.count { _ = @week.offers.remove(at) } else { @week.offers[at].count -= count }
  for taken in 0..count {
    invariant @pots.size == before.pots.size + taken
    invariant @ledger.as_agreed() == before.ledger.as_agreed()
    invariant @next_id >= before.next_id
    invariant every id, pot in before.pots { @pots.get(id) == pot }
    invariant every id, _ in @ledger.loans { before.ledger.loans.has(id) or id >= before.next_id }

    @ledger.sign(@next_id, offer.terms)
    @pots[@next_id] = offer.pot
    @next_id += 1
  }
}

pub fn Studio.place(edit self, id: Int, spot: Spot) {
  pot = @pots.get(id) else fail Refusal.gone
  @kiln.place(id, Placed { form: pot.form, spot })
}

pub spec fn Studio.can_swap(self, id: Int, other: Int) -> Bool {
  id != other
    and @kiln.load.has(other)
    and @pots.get(id) is some(pot)
    and @kiln.has_room_to_swap(id, pot.form, other)
}

// Has a pot, from the bench or the kiln, trade places with an `other` that's in the kiln.
pub fn Studio.swap(edit self, id: Int, other: Int) {
  claim succeeds == (old self).can_swap(id, other)
  claim if fails { identical(self, old self) } else { @kiln.is_swap_of(old @kiln, id, other) }
  claim @is_repacking_of(old self)

  pot = @pots.get(id) else fail Refusal.gone
  if id == other or not @kiln.load.has(other) { fail Refusal.gone }
  @kiln.swap(id, pot.form, other)
}

pub fn Studio.take_out(edit self, id: Int) { @kiln.remove(id) }

pub fn Studio.unpack(edit self) { @kiln.unload() }

// Stands the pots as they are in `kiln`, unless that's some other kiln or holds other pots.
pub fn Studio.repack(edit self, kiln: Kiln) {
  if kiln.chamber != @kiln.chamber { return }
  if kiln.load.all((id, placed) => @pots.get(id)?.form == placed.form) { @kiln = kiln }
}

fn Studio.results(self, drift: Int) -> Map<Int, Fired> {
  fire(@pots, @kiln, @burner, @week.draft, drift)
}

// The week's accounts, if it ended now with a firing that ran `drift` degrees hot.
pub fn Studio.report_at(self, drift: Int) -> Report {
  claim result.week == @week.number and result.drift == drift and identical(result.kiln, @kiln)

  // There's one line for each pot in the kiln and each piece that has missed its week, and no
  // other.
  claim every id: Int {
    times_listed(result.lines, id)
      == Int(@kiln.load.has(id) or @ledger.falls_due(id, @week.number, false))
  }

  // A line shows the real pot, with the heat where it stood and its glaze's grade at that heat.
  claim every line in result.lines {
    @pots.get(line.id) == line.pot and line.fired?.spot == @kiln.load.get(line.id)?.spot
  }

  claim every line in result.lines {
    if line.fired is some(fired) {
      fired.pot == line.pot
        and fired.heat == forecast(@kiln, @burner, @week.draft, fired.spot) + drift
        and fired.grade() == line.pot.glaze.grade_at(fired.heat)
    }
  }

  // A neighbor's piece is never sold.
  claim every line in result.lines {
    match @ledger.terms(line.id) {
      some(terms) => line.is_as_agreed(terms)
      none => line.is_at_market_price(@week.market)
    }
  }

  claim neighbors_total(result.lines) == settlement(@ledger, @results(drift), @week.number)

  results = @results(drift)
  lines = market_lines(results, @ledger, @week.market)
    + neighbor_lines(@pots, results, @ledger, @week.number)
  trust_changes = @trust.changes(lines, @ledger)
  Report { week: @week.number, kiln: @kiln, drift, lines, trust_changes }
}

// Fires the kiln unless it's empty, settles up, and begins a week that's drawn from `seed`.
pub fn Studio.end_week(edit self, seed: Int) {
  spec before = old self
  claim @kiln.load.is_empty() and @week.number == before.week.number + 1

  claim @last_report == before.report_at(before.week.draft.drift(before.burner))

  // Trust changes just as the report says, and the new week's offers go by the new trust.
  claim @last_report is some(report) and @trust == before.trust.after(report.trust_changes)
  claim @week == before.week.next(before.kiln.chamber, @trust, seed)

  // The cash changes by just the report's lines, and by the wood or else the wages.
  claim if @last_report is some(report) {
    @cash() - before.cash()
      == report.lines.sum(line => line.amount)
        + if before.kiln.load.is_empty() { idle_wages } else { -before.kiln.chamber.wood }
  }

  // That's the profit that goes in the books.
  claim @books.last() is some(totals)
    and @books == before.books + [totals]
    and totals.profit() == @cash() - before.cash()

  // Each loan is settled by the grade that its glaze took from the heat where it stood.
  claim every id, loan in before.ledger.loans {
    @ledger.loans.get(id) == loan.after(before.week.number, true_grade(before, id))
  }

  claim every id, _ in @ledger.loans { before.ledger.loans.has(id) }

  // A piece is in the report of the week that settles it, once, and in no other week's.
  claim every id, loan in before.ledger.loans {
    @last_report is some(report)
      and times_listed(report.lines, id) == Int(@ledger.loans.get(id)?.outcome != loan.outcome)
  }

  // The studio's own pots are gone if they were fired, and otherwise they're still on the bench.
  claim every id, _ in before.pots {
    before.ledger.loans.has(id) or @pots.has(id) != before.kiln.load.has(id)
  }

  // No pot appears, and those that are left keep their form and glaze.
  claim every id, pot in @pots { before.pots.get(id) == pot }

  // The supplies and the equipment carry over.
  claim @clay == before.clay and identical(@coats, before.coats)
  claim (@kiln.chamber, @kiln.shelving, @burner, @crew)
    == (before.kiln.chamber, before.kiln.shelving, before.burner, before.crew)

  drift = @week.draft.drift(@burner)
  report = @report_at(drift)
  totals = report.totals()
  trust = @trust.after(report.trust_changes)
  next_week = @week.next(@kiln.chamber, trust, seed)

  results = @results(drift)
  grades = grades_of(results)
  proof ledger_pays_what_is_owed(@ledger, results, grades, @week.number)
  @ledger.settle(@week.number, grades)
  prove @ledger.as_agreed() == before.ledger.as_agreed() + totals.rent + totals.compensation
  prove every line in report.lines { line.fate != :scrapped or line.amount == 0 }
  @pots = pots_left(@pots, @kiln, @ledger)
  @kiln.unload()
  @own_money += totals.sales + totals.wood + totals.wages
  @books.push(totals)
  @trust = trust
  @last_report = report
  @week = next_week
  @hours_used = 0
}

spec fn true_grade(studio: Studio, id: Int) -> Grade? {
  (pot, placed) = (try studio.pots.get(id), try studio.kiln.load.get(id))
  (burner, draft) = (studio.burner, studio.week.draft)
  pot.glaze.grade_at(heat_at(studio.kiln, burner, draft, placed.spot, draft.drift(burner)))
}

// The ledger and the report each settle the pieces for themselves, and they reach the same sum.
proof fn ledger_pays_what_is_owed(
  ledger: Ledger,
  results: Map<Int, Fired>,
  grades: Map<Int, Grade>,
  week: Int,
) {
  require every id: Int { grades.has(id) == results.has(id) }
  require every id, fired in results {
    (grades.get(id) is some(:fine | :prize))
      == ((fired.heat - fired.pot.glaze.ideal).abs() <= 2 * fired.pot.glaze.leeway)
  }

  claim ledger.balance_after(week, grades) == ledger.as_agreed() + settlement(ledger, results, week)
}

fn grades_of(results: Map<Int, Fired>) -> Map<Int, Grade> {
  claim every id: Int { result.get(id) == results.get(id)?.grade() }

  var grades = Map<Int, Grade>()
  for id, fired in results { grades[id] = fired.grade() }
  grades
}

fn pots_left(pots: Map<Int, Pot>, fired: Kiln, ledger: Ledger) -> Map<Int, Pot> {
  pots.filter((id, _) => match ledger.loans.get(id) {
    some(loan) => loan.outcome == :held
    none => not fired.load.has(id)
  })
}
