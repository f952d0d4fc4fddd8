// The apprentice packs what's left on the bench. They're careful and not clever: they fill one
// shelf at a time, and leave out any pot that they can't stand somewhere safe.
import ./heat { HeatMap, forecast }
import ./kiln { Kiln, Placed, Spot, lifts_only_shelves_above }
import ./outlook { Outlook }
import ./pots { Pot }
import ./studio { Studio }

const grid = 10

// Whether a pot that stands here comes out fine or better, however the fire drifts.
spec fn is_safe(studio: Studio, pot: Pot, spot: Spot) -> Bool {
  heat = forecast(studio.kiln, studio.burner, studio.week.draft, spot)
  (heat - pot.glaze.ideal).abs() + studio.burner.drift <= 2 * pot.glaze.leeway
}

// Whether each pot that was in the kiln is still in its place, and will get the same heat there.
spec fn has_disturbed_nothing(studio: Studio, before: Kiln) -> Bool {
  (burner, draft) = (studio.burner, studio.week.draft)
  every id, placed in before.load {
    studio.kiln.load.get(id) == placed
      and forecast(studio.kiln, burner, draft, placed.spot)
        == forecast(before, burner, draft, placed.spot)
  }
}

// Whether each pot that has been put in since `before` is safe, with the kiln as it now stands.
spec fn has_added_safely(studio: Studio, before: Kiln) -> Bool {
  every id, placed in studio.kiln.load {
    before.load.has(id) or (studio.pots.get(id) is some(pot) and is_safe(studio, pot, placed.spot))
  }
}

pub fn pack_the_rest(edit studio: Studio) {
  spec before = old studio.kiln
  claim has_disturbed_nothing(studio, before)
  claim has_added_safely(studio, before)

  for shelf in 0..studio.kiln.shelving.count {
    invariant has_disturbed_nothing(studio, before) and has_added_safely(studio, before)

    for (id, pot) in waiting(studio) {
      invariant has_disturbed_nothing(studio, before) and has_added_safely(studio, before)

      pack_one(edit studio, id, pot, shelf)
    }
  }
}

// Stands a pot from the bench on this shelf, if there's a safe place for it.
fn pack_one(edit studio: Studio, id: Int, pot: Pot, shelf: Int) {
  require studio.pots.get(id) == pot and not studio.kiln.load.has(id)

  spec before = old studio.kiln
  claim has_disturbed_nothing(studio, before) and has_added_safely(studio, before)

  if would_lift_pots(studio.kiln, shelf, pot) { return }
  spot = safe_spot(studio, id, pot, shelf) else return
  studio.place(id, spot) catch _ { return }
  proof lifts_only_shelves_above(before, studio.kiln, id, Placed { form: pot.form, spot })
  prove every _, placed in before.load {
    identical(
      HeatMap(studio.kiln, studio.burner, studio.week.draft, placed.spot.shelf),
      HeatMap(before, studio.burner, studio.week.draft, placed.spot.shelf),
    )
  }
}

// The neighbors' pieces go first, since they cost money if they're left out, and then tall pots.
fn waiting(studio: Studio) -> List<(Int, Pot)> {
  bench = studio.pots.filter((id, _) => not studio.kiln.load.has(id)).into_list()
  bench.sorted_by(
    ((id, pot)) => (not studio.ledger.loans.has(id), -pot.form.height, -pot.glaze.ideal)
  )
}

// Raising a shelf's headroom would move the pots above it into cooler air, and might spoil them.
fn would_lift_pots(kiln: Kiln, shelf: Int, pot: Pot) -> Bool {
  pot.form.height > kiln.headroom(shelf) and kiln.load.any((_, placed) => placed.spot.shelf > shelf)
}

// The first gap from the back wall where the pot would be a prize, or else where it would be fine.
fn safe_spot(studio: Studio, id: Int, pot: Pot, shelf: Int) -> Spot? {
  claim if result is some(spot) { spot.shelf == shelf and is_safe(studio, pot, spot) }

  map = HeatMap(studio.kiln, studio.burner, studio.week.draft, shelf)
  radius = pot.form.radius
  var fine: Spot? = none
  for y in radius..=map.depth - radius by grid {
    for x in radius..=map.width - radius by grid {
      outlook = Outlook(pot.glaze, map.at(x, y), studio.burner)
      if outlook.is_at_risk or not outlook.grade.is_good() { continue }
      spot = Spot { shelf, x, y }
      if not studio.kiln.is_clear(id, Placed { form: pot.form, spot }) { continue }
      if outlook.grade == :prize { return spot }
      if fine is none { fine = spot }
    }
  }

  fine
}
