// What the proofs about the end of a week rely on.
import ./firing { Fired }
import ./ledger { Ledger }
import ./pots { Grade }
import ./report { settlement }
import ./studio { Studio }

// A claim can't edit a value, so it ends a week through this.
pub fn week_ended(studio: Studio, seed: Int) -> Studio {
  var after = copy studio
  after.end_week(seed)
  after
}

// The ledger and the report each settle the pieces for themselves, and they reach the same sum.
pub proof fn ledger_pays_what_is_owed(
  ledger: Ledger,
  results: Map<Int, Fired>,
  grades: Map<Int, Grade>,
  week: Int,
) {
  require every id: Int { grades.has(id) == results.has(id) }
  require every id, fired in results {
    (grades.get(id) is some(:fine | :prize))
      == ((fired.heat - fired.pot.glaze.ideal).abs() <= 2 * fired.pot.glaze.leeway)
  }

  claim ledger.balance_after(week, grades) == ledger.as_agreed() + settlement(ledger, results, week)
}
