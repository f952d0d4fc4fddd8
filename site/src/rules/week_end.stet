// The end of a week: the firing, the report and the settling up.
part of studio

fn Studio.results(self, drift: Int) -> Map<Int, Fired> {
  fire(@pots, @kiln, @burner, @week.draft, drift)
}

// The week's accounts, if it ended now with a firing that ran `drift` degrees hot.
pub fn Studio.report_at(self, drift: Int) -> Report {
  claim result.week == @week.number and result.drift == drift and identical(result.kiln, @kiln)

  // There's one line for each pot in the kiln and each piece that has missed its week, and no
  // other.
  claim every id: Int {
    times_listed(result.lines, id)
      == Int(@kiln.load.has(id) or @ledger.falls_due(id, @week.number, false))
  }

  // A line shows the real pot, with the heat where it stood and its glaze's grade at that heat.
  claim every line in result.lines {
    @pots.get(line.id) == line.pot and line.fired?.spot == @kiln.load.get(line.id)?.spot
  }

  claim every line in result.lines {
    if line.fired is some(fired) {
      fired.pot == line.pot
        and fired.heat == forecast(@kiln, @burner, @week.draft, fired.spot) + drift
        and fired.grade() == line.pot.glaze.grade_at(fired.heat)
    }
  }

  // A neighbor's piece is never sold.
  claim every line in result.lines {
    match @ledger.terms(line.id) {
      some(terms) => line.is_as_agreed(terms)
      none => line.is_at_market_price(@week.market)
    }
  }

  claim neighbors_total(result.lines) == settlement(@ledger, @results(drift), @week.number)

  results = @results(drift)
  lines = market_lines(results, @ledger, @week.market)
    + neighbor_lines(@pots, results, @ledger, @week.number)
  trust_changes = @trust.changes(lines, @ledger)
  Report { week: @week.number, kiln: @kiln, drift, lines, trust_changes }
}

// Fires the kiln unless it's empty, settles up, and begins a week that's drawn from `seed`.
pub fn Studio.end_week(edit self, seed: Int) {
  spec before = old self
  claim @kiln.load.is_empty() and @week.number == before.week.number + 1

  claim @last_report == before.report_at(before.week.draft.drift(before.burner))

  // Trust changes just as the report says, and the new week's offers go by the new trust.
  claim @last_report is some(report) and @trust == before.trust.after(report.trust_changes)
  claim @week == before.week.next(before.kiln.chamber, @trust, seed)

  // The cash changes by just the report's lines, and by the wood or else the wages.
  claim if @last_report is some(report) {
    @cash() - before.cash()
      == report.lines.sum(line => line.amount)
        + if before.kiln.load.is_empty() { idle_wages } else { -before.kiln.chamber.wood }
  }

  // That's the profit that goes in the books.
  claim @books.last() is some(totals)
    and @books == before.books + [totals]
    and totals.profit() == @cash() - before.cash()

  // Each loan is settled by the grade that its glaze took from the heat where it stood.
  claim every id, loan in before.ledger.loans {
    @ledger.loans.get(id) == loan.after(before.week.number, true_grade(before, id))
  }

  claim every id, _ in @ledger.loans { before.ledger.loans.has(id) }

  // A piece is in the report of the week that settles it, once, and in no other week's.
  claim every id, loan in before.ledger.loans {
    @last_report is some(report)
      and times_listed(report.lines, id) == Int(@ledger.loans.get(id)?.outcome != loan.outcome)
  }

  // The studio's own pots are gone if they were fired, and otherwise they're still on the bench.
  claim every id, _ in before.pots {
    before.ledger.loans.has(id) or @pots.has(id) != before.kiln.load.has(id)
  }

  // No pot appears, and those that are left keep their form and glaze.
  claim every id, pot in @pots { before.pots.get(id) == pot }

  // The supplies and the equipment carry over.
  claim @clay == before.clay and identical(@coats, before.coats)
  claim (@kiln.chamber, @kiln.shelving, @burner, @crew)
    == (before.kiln.chamber, before.kiln.shelving, before.burner, before.crew)

  drift = @week.draft.drift(@burner)
  report = @report_at(drift)
  totals = report.totals()
  trust = @trust.after(report.trust_changes)
  next_week = @week.next(@kiln.chamber, trust, seed)

  results = @results(drift)
  grades = grades_of(results)
  proof ledger_pays_what_is_owed(@ledger, results, grades, @week.number)
  @ledger.settle(@week.number, grades)
  prove @ledger.as_agreed() == before.ledger.as_agreed() + totals.rent + totals.compensation
  prove every line in report.lines { line.fate != :scrapped or line.amount == 0 }
  @pots = pots_left(@pots, @kiln, @ledger)
  @kiln.unload()
  @own_money += totals.sales + totals.wood + totals.wages
  @books.push(totals)
  @trust = trust
  @last_report = report
  @week = next_week
  @hours_used = 0
}

spec fn true_grade(studio: Studio, id: Int) -> Grade? {
  (pot, placed) = (try studio.pots.get(id), try studio.kiln.load.get(id))
  (burner, draft) = (studio.burner, studio.week.draft)
  pot.glaze.grade_at(heat_at(studio.kiln, burner, draft, placed.spot, draft.drift(burner)))
}

fn grades_of(results: Map<Int, Fired>) -> Map<Int, Grade> {
  claim every id: Int { result.get(id) == results.get(id)?.grade() }

  var grades = Map<Int, Grade>()
  for id, fired in results { grades[id] = fired.grade() }
  grades
}

fn pots_left(pots: Map<Int, Pot>, fired: Kiln, ledger: Ledger) -> Map<Int, Pot> {
  pots.filter((id, _) => match ledger.loans.get(id) {
    some(loan) => loan.outcome == :held
    none => not fired.load.has(id)
  })
}
