// What the player is told, before the week ends, about pots that may not come out well.
import ./heat { forecast }
import ./ledger { Neighbor }
import ./outlook { Outlook, Safety }
import ./pots { Pot }
import ./studio { Studio }
import ./week_end_proof { week_ended }

// A piece is `left_out` if it's due this week, and is still on the bench.
pub type Trouble = spoiled | left_out | at_risk

// All that's said of a neighbor's piece that may cost compensation. `shelf` is none on the bench.
pub data Concern { owner: Neighbor, pot: Pot, shelf: Int?, trouble: Trouble, compensation: Int }

// `counts` has how many pieces share each concern. `owed` is paid if the forecast holds, and the
// drift could add as much as `at_risk`.
pub data Warning { counts: Map<Concern, Int>, owed: Int, at_risk: Int }

// Whether the pot is in the kiln, and would be a second or a waster if the fire ran `drift` hot.
spec fn spoils_at(studio: Studio, id: Int, drift: Int) -> Bool {
  (some(pot), some(placed)) = (studio.pots.get(id), studio.kiln.load.get(id)) else return false
  heat = forecast(studio.kiln, studio.burner, studio.week.draft, placed.spot) + drift
  (heat - pot.glaze.ideal).abs() > 2 * pot.glaze.leeway
}

// This is none for a pot that isn't in the kiln.
pub fn safety_of(studio: Studio, id: Int) -> Safety? {
  claim (result is none) == not studio.kiln.load.has(id)
  claim (result is some(:spoiled)) == spoils_at(studio, id, 0)
  claim (result is some(:spoiled | :at_risk))
    == (spoils_at(studio, id, -studio.burner.drift) or spoils_at(studio, id, studio.burner.drift))

  (pot, placed) = (try studio.pots.get(id), try studio.kiln.load.get(id))
  heat = forecast(studio.kiln, studio.burner, studio.week.draft, placed.spot)
  Outlook(pot.glaze, heat, studio.burner).safety
}

fn concern_for(studio: Studio, id: Int) -> Concern? {
  claim (result is not none)
    == (studio.pots.has(id)
      and studio.ledger.terms(id) is some(agreed)
      and (safety_of(studio, id) is some(:spoiled | :at_risk)
        or (not studio.kiln.load.has(id) and agreed.due <= studio.week.number)))

  claim if result is some(concern) {
    (concern.trouble == :left_out) == not studio.kiln.load.has(id)
      and (concern.trouble == :spoiled) == spoils_at(studio, id, 0)
  }

  (pot, terms) = (try studio.pots.get(id), try studio.ledger.terms(id))
  trouble: Trouble = match safety_of(studio, id) {
    some(:spoiled) => :spoiled
    some(:at_risk) => :at_risk
    none if studio.is_due(id) => :left_out
    else => return none
  }

  shelf = studio.kiln.load.get(id)?.spot.shelf
  Concern { owner: terms.owner, pot, shelf, trouble, compensation: terms.compensation }
}

// What a piece adds to the sum that's at risk, or else to the one that's owed.
spec fn stake(studio: Studio, id: Int, is_risk: Bool) -> Int {
  concern = concern_for(studio, id) else return 0
  if (concern.trouble == :at_risk) == is_risk { concern.compensation } else { 0 }
}

// What ending the week now could cost in compensation.
pub fn Warning.new(studio: Studio) -> Warning {
  spec loans = studio.ledger.loans.entry_list()
  claim every concern: Concern {
    (result.counts.get(concern) else 0)
      == loans.count(loan => concern_for(studio, loan.key) == concern)
  }

  claim every _, count in result.counts { count > 0 }
  claim result.owed == loans.sum(loan => stake(studio, loan.key, false))
  claim result.at_risk == loans.sum(loan => stake(studio, loan.key, true))

  var counts = Map<Concern, Int>(), owed = 0, at_risk = 0
  for id, _ in studio.ledger.loans {
    concern = concern_for(studio, id) else continue
    counts.increment(concern)
    if concern.trouble == :at_risk {
      at_risk += concern.compensation
    } else {
      owed += concern.compensation
    }
  }

  Warning { counts, owed, at_risk }
}

// Each concern with its count. Those that are only a risk come last.
pub fn Warning.lines(self) -> List<(Concern, Int)> {
  claim result.size == @counts.size
  claim every concern, count in @counts { result.has((concern, count)) }

  @counts
    .map((concern, count) => (concern, count))
    .sorted_by(((it, _)) => (Int(it.trouble), it.shelf else 0))
}

// How many packed pots a change has made less safe, and how many of those are neighbors'.
pub data Harm { pots: Int, neighbors: Int }

pub fn Harm.new(before: Studio, after: Studio) -> Harm {
  harmed = before.kiln.load.keys().filter(
    id => safety_of(before, id) is some(was)
      and safety_of(after, id) is some(now)
      and Int(now) > Int(was)
  )
  Harm { pots: harmed.size, neighbors: harmed.count(id => before.ledger.loans.has(id)) }
}

// The compensation that was paid for this piece between two states of the game.
spec fn paid_for(studio: Studio, after: Studio, id: Int) -> Int {
  (some(was), some(now)) = (studio.ledger.loans.get(id), after.ledger.loans.get(id)) else return 0
  if was.outcome != :compensated and now.outcome == :compensated {
    now.terms.compensation
  } else {
    0
  }
}

// The player pays for no piece that the warning left out, and no more than its two sums.
pub proof fn no_compensation_by_surprise(studio: Studio, seed: Int, after: Studio) {
  require identical(after, week_ended(studio, seed)) and Warning(studio) returns _
  require every id, _ in studio.ledger.loans { concern_for(studio, id) returns _ }

  spec warning = Warning(studio)
  claim every id, loan in studio.ledger.loans {
    paid_for(studio, after, id) == 0
      or (concern_for(studio, id) is some(concern)
        and warning.counts.has(concern)
        and concern.owner == loan.terms.owner
        and concern.pot == studio.pots.get(id)
        and concern.shelf == studio.kiln.load.get(id)?.spot.shelf
        and concern.compensation == paid_for(studio, after, id))
  }

  claim studio.ledger.loans.entry_list().sum(loan => paid_for(studio, after, loan.key))
    <= warning.owed + warning.at_risk

  prove every id, _ in studio.ledger.loans {
    0 <= paid_for(studio, after, id) <= stake(studio, id, false) + stake(studio, id, true)
  } by {
    pays_at_most_the_stake(studio, seed, after, id)
  }
}

proof fn pays_at_most_the_stake(studio: Studio, seed: Int, after: Studio, id: Int) {
  require identical(after, week_ended(studio, seed)) and studio.ledger.loans.has(id)
  require concern_for(studio, id) returns _
  claim 0 <= paid_for(studio, after, id) <= stake(studio, id, false) + stake(studio, id, true)

  spec is_spoiled = spoils_at(studio, id, studio.week.draft.drift(studio.burner))
  prove paid_for(studio, after, id) == 0
    or is_spoiled
    or (studio.is_due(id) and not studio.kiln.load.has(id))
  prove if is_spoiled { safety_of(studio, id) is some(:spoiled | :at_risk) }
}
