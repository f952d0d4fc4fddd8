// What the player is told, before the week ends, about pots that may not come out well.
import ./heat { forecast }
import ./ledger { Neighbor }
import ./outlook { Outlook, Safety }
import ./pots { Pot }
import ./studio { Studio }

// A piece is `left_out` if it's due this week, and is still on the bench.
pub type Trouble = spoiled | left_out | at_risk

// All that's said of a neighbor's piece that may cost compensation. `shelf` is none on the bench.
pub data Concern { owner: Neighbor, pot: Pot, shelf: Int?, trouble: Trouble, compensation: Int }

// `counts` has how many pieces share each concern. `owed` is paid if the forecast holds, and the
// drift could add as much as `at_risk`.
pub data Warning { counts: Map<Concern, Int>, owed: Int, at_risk: Int }

// This is none for a pot that isn't in the kiln.
pub fn safety_of(studio: Studio, id: Int) -> Safety? {
  (pot, placed) = (try studio.pots.get(id), try studio.kiln.load.get(id))
  heat = forecast(studio.kiln, studio.burner, studio.week.draft, placed.spot)
  Outlook(pot.glaze, heat, studio.burner).safety()
}

fn concern_for(studio: Studio, id: Int) -> Concern? {
  (pot, terms) = (try studio.pots.get(id), try studio.ledger.terms(id))
  trouble: Trouble = match safety_of(studio, id) {
    some(:spoiled) => :spoiled
    some(:at_risk) => :at_risk
    none if studio.is_due(id) => :left_out
    else => return none
  }

  shelf = studio.kiln.load.get(id)?.spot.shelf
  Concern { owner: terms.owner, pot, shelf, trouble, compensation: terms.compensation }
}

// What ending the week now could cost in compensation.
pub fn Warning.new(studio: Studio) -> Warning {
  var counts = Map<Concern, Int>(), owed = 0, at_risk = 0
  for id, _ in studio.ledger.loans {
    concern = concern_for(studio, id) else continue
    counts.increment(concern)
    if concern.trouble == :at_risk {
      at_risk += concern.compensation
    } else {
      owed += concern.compensation
    }
  }

  Warning { counts, owed, at_risk }
}

// Each concern with its count. Those that are only a risk come last.
pub fn Warning.lines(self) -> List<(Concern, Int)> {
  @counts
    .map((concern, count) => (concern, count))
    .sorted_by(((it, _)) => (Int(it.trouble), it.shelf else 0))
}

// How many packed pots a change has made less safe, and how many of those are neighbors'.
pub data Harm { pots: Int, neighbors: Int }

pub fn Harm.new(before: Studio, after: Studio) -> Harm {
  harmed = before.kiln.load.keys().filter(
    id => safety_of(before, id) is some(was)
      and safety_of(after, id) is some(now)
      and Int(now) > Int(was)
  )
  Harm { pots: harmed.size, neighbors: harmed.count(id => before.ledger.loans.has(id)) }
}
