// The apprentice packs what's left on the bench. They're careful and not clever: they fill one
// shelf at a time, and leave out any pot that they can't stand somewhere safe.
import ./heat { HeatMap }
import ./kiln { Kiln, Placed, Spot }
import ./outlook { Outlook }
import ./pots { Pot }
import ./studio { Studio }

const grid = 10

pub fn pack_the_rest(edit studio: Studio) {
  for shelf in 0..studio.kiln.shelving.count {
    for (id, pot) in waiting(studio) {
      if would_lift_pots(studio.kiln, shelf, pot) { continue }
      spot = safe_spot(studio, id, pot, shelf) else continue
      studio.place(id, spot) catch _ { continue }
    }
  }
}

// The neighbors' pieces go first, since they cost money if they're left out, and then tall pots.
fn waiting(studio: Studio) -> List<(Int, Pot)> {
  bench = studio.pots.filter((id, _) => not studio.kiln.load.has(id)).into_list()
  bench.sorted_by(
    ((id, pot)) => (not studio.ledger.loans.has(id), -pot.form.height, -pot.glaze.ideal)
  )
}

// Raising a shelf's headroom would move the pots above it into cooler air, and might spoil them.
fn would_lift_pots(kiln: Kiln, shelf: Int, pot: Pot) -> Bool {
  pot.form.height > kiln.headroom(shelf) and kiln.load.any((_, placed) => placed.spot.shelf > shelf)
}

// The first gap from the back wall where the pot would be a prize, or else where it would be fine.
fn safe_spot(studio: Studio, id: Int, pot: Pot, shelf: Int) -> Spot? {
  map = HeatMap(studio.kiln, studio.burner, studio.week.draft, shelf)
  radius = pot.form.radius
  var fine: Spot? = none
  for y in radius..=map.depth - radius by grid {
    for x in radius..=map.width - radius by grid {
      outlook = Outlook(pot.glaze, map.at(x, y), studio.burner)
      if outlook.is_at_risk or not outlook.grade.is_good() { continue }
      spot = Spot { shelf, x, y }
      if not studio.kiln.is_clear(id, Placed { form: pot.form, spot }) { continue }
      if outlook.grade == :prize { return spot }
      if fine is none { fine = spot }
    }
  }

  fine
}
