// The six rules of trust, and the proof that the end of a week keeps to them.
import ./firing { Fired, fire }
import ./ledger { Neighbor, Outcome }
import ./report { Line, times_listed }
import ./studio { Studio }
import ./trust { Reason, change_for, changes_apply_once }
import ./week_end_proof { week_ended }

// Whether this was a piece of the neighbor's when the week ended, and was left with this outcome.
spec fn ended_as(
  studio: Studio,
  after: Studio,
  id: Int,
  neighbor: Neighbor,
  outcome: Outcome,
) -> Bool {
  studio.ledger.loans.get(id) is some(loan)
    and loan.terms.owner == neighbor
    and loan.outcome == :held
    and after.ledger.loans.get(id)?.outcome == outcome
}

fn real_results(studio: Studio) -> Map<Int, Fired> {
  (burner, draft) = (studio.burner, studio.week.draft)
  fire(studio.pots, studio.kiln, burner, draft, draft.drift(burner))
}

spec fn is_prize(piece: Fired?) -> Bool {
  piece is some(fired) and (fired.heat - fired.pot.glaze.ideal).abs() <= fired.pot.glaze.leeway
}

// The six rules, read from the ledger and the real heat, and not from the report.
spec fn by_the_rules(
  studio: Studio,
  after: Studio,
  results: Map<Int, Fired>,
  neighbor: Neighbor,
) -> (Int, Reason?) {
  (trust, loans) = (studio.trust.of(neighbor), studio.ledger.loans)
  is_let_down = any id, _ in loans { ended_as(studio, after, id, neighbor, :compensated) }
  got_some = any id, _ in loans { ended_as(studio, after, id, neighbor, :returned) }
  is_waiting = any id, _ in loans { ended_as(studio, after, id, neighbor, :held) }
  got_only_prizes = every id, _ in loans {
    not ended_as(studio, after, id, neighbor, :returned) or is_prize(results.get(id))
  }

  if is_let_down { return (max(0, trust - 3), :compensated) }
  if got_some and got_only_prizes { return (min(10, trust + 2), :all_prizes) }
  if got_some {
    return (if trust < 7 { trust + 1 } else { trust }, :returned)
  }

  if trust <= 2 { return (trust + 1, :time_passed) }
  if trust >= 8 and not is_waiting { return (trust - 1, :neglected) }
  (trust, none)
}

// A week's end changes each trust once, by the six rules, and its report has just those changes.
pub proof fn trust_follows_the_rules(studio: Studio, seed: Int, after: Studio, neighbor: Neighbor) {
  require identical(after, week_ended(studio, seed))

  spec from = studio.trust.of(neighbor)
  spec results = real_results(studio)
  spec to = after.trust.of(neighbor)
  spec ruled = by_the_rules(studio, after, results, neighbor)
  claim to == ruled.0
  claim after.last_report is some(report)
    and report.trust_changes.count(change => change.neighbor == neighbor) == Int(to != from)
    and every change in report.trust_changes {
      change.neighbor != neighbor
        or (change.from == from and change.to == to and ruled.1 == change.reason)
    }

  // Unless the player has let them down, no trust falls but a loyal one, and that only as far as 7.
  claim to >= min(from, 7)
    or any id, _ in studio.ledger.loans { ended_as(studio, after, id, neighbor, :compensated) }

  spec lines = studio.report_at(studio.week.draft.drift(studio.burner)).lines
  prove every line in lines { is_true_of(line, studio, after, results, neighbor) } by {
    line_matches_the_ledger(studio, seed, after, neighbor, line)
  }

  prove every id, loan in studio.ledger.loans {
    after.ledger.loans.get(id)?.outcome == loan.outcome or times_listed(lines, id) == 1
  }

  prove change_for(neighbor, from, lines, studio.ledger) returns _
  true_lines_give_the_rules(studio, after, results, neighbor, lines)
  prove after.last_report is some(last)
    and identical(last.trust_changes, studio.trust.changes(lines, studio.ledger))
  changes_apply_once(studio.trust, lines, studio.ledger, neighbor)
  prove to == studio.trust.after(studio.trust.changes(lines, studio.ledger)).of(neighbor)
  prove to == (change_for(neighbor, from, lines, studio.ledger)?.to else from)
}

spec fn is_true_of(
  line: Line,
  studio: Studio,
  after: Studio,
  results: Map<Int, Fired>,
  neighbor: Neighbor,
) -> Bool {
  (line.fate == :compensated(neighbor)) == ended_as(studio, after, line.id, neighbor, :compensated)
    and (line.fate == :returned(neighbor)) == ended_as(studio, after, line.id, neighbor, :returned)
    and (line.fired?.grade() is some(:prize)) == is_prize(results.get(line.id))
}

proof fn line_matches_the_ledger(
  studio: Studio,
  seed: Int,
  after: Studio,
  neighbor: Neighbor,
  line: Line,
) {
  require identical(after, week_ended(studio, seed))
    and studio.report_at(studio.week.draft.drift(studio.burner)).lines.has(line)

  spec results = real_results(studio)
  claim is_true_of(line, studio, after, results, neighbor)

  prove line.fired == results.get(line.id)
  prove times_listed(studio.report_at(studio.week.draft.drift(studio.burner)).lines, line.id) > 0

  if studio.ledger.loans.get(line.id) is some(loan) {
    prove loan.outcome == :held and line.is_as_agreed(loan.terms)
    prove after.ledger.loans.get(line.id)?.outcome != loan.outcome
  } else {
    prove line.is_at_market_price(studio.week.market)
  }
}

proof fn true_lines_give_the_rules(
  studio: Studio,
  after: Studio,
  results: Map<Int, Fired>,
  neighbor: Neighbor,
  lines: [Line],
) {
  require every id, _ in studio.ledger.loans { after.ledger.loans.has(id) }
  require every line in lines { is_true_of(line, studio, after, results, neighbor) }
  require every id, loan in studio.ledger.loans {
    after.ledger.loans.get(id)?.outcome == loan.outcome or any line in lines { line.id == id }
  }

  spec from = studio.trust.of(neighbor)
  spec ruled = by_the_rules(studio, after, results, neighbor)
  claim match change_for(neighbor, from, lines, studio.ledger) {
    some(change) => ruled.0 == change.to and ruled.1 == change.reason
    none => ruled.0 == from
  }

  spec loans = studio.ledger.loans
  spec is_let_down = lines.any(line => line.fate == :compensated(neighbor))
  spec got_some = lines.any(line => line.fate == :returned(neighbor))
  prove is_let_down == any id, _ in loans { ended_as(studio, after, id, neighbor, :compensated) }
  prove got_some == any id, _ in loans { ended_as(studio, after, id, neighbor, :returned) }
  prove lines.all(line => line.fate != :returned(neighbor) or line.fired?.grade() is some(:prize))
    == every id, _ in loans {
      not ended_as(studio, after, id, neighbor, :returned) or is_prize(results.get(id))
    }

  // If none of their pieces was settled, those that were held before are still held.
  prove is_let_down
    or got_some
    or studio.ledger.holds_piece_of(neighbor)
      == any id, _ in loans { ended_as(studio, after, id, neighbor, :held) }
}
