// The apprentice packs what's left on the bench. They start with the pieces that are due, then fill
// one shelf at a time, and leave out any pot that they can't stand somewhere safe.
import ./heat { HeatMap, forecast }
import ./kiln { Kiln, Placed, Spot, lifts_only_shelves_above }
import ./outlook { Outlook }
import ./pots { Pot }
import ./studio { Studio }

const grid = 10

// Whether a pot that stands here comes out fine or better, however the fire drifts.
spec fn is_safe(studio: Studio, pot: Pot, spot: Spot) -> Bool {
  heat = forecast(studio.kiln, studio.burner, studio.week.draft, spot)
  (heat - pot.glaze.ideal).abs() + studio.burner.drift <= 2 * pot.glaze.leeway
}

// Whether each pot that was in the kiln is still in its place, and will get the same heat there.
spec fn has_disturbed_nothing(studio: Studio, before: Kiln) -> Bool {
  (burner, draft) = (studio.burner, studio.week.draft)
  every id, placed in before.load {
    studio.kiln.load.get(id) == placed
      and forecast(studio.kiln, burner, draft, placed.spot)
        == forecast(before, burner, draft, placed.spot)
  }
}

// Whether each pot that has been put in since `before` is safe, with the kiln as it now stands.
spec fn has_added_safely(studio: Studio, before: Kiln) -> Bool {
  every id, placed in studio.kiln.load {
    before.load.has(id) or (studio.pots.get(id) is some(pot) and is_safe(studio, pot, placed.spot))
  }
}

pub fn pack_the_rest(edit studio: Studio) {
  spec before = old studio.kiln
  claim has_disturbed_nothing(studio, before)
  claim has_added_safely(studio, before)

  begun = copy studio.kiln
  pack_only(edit studio, studio.pots.keys().filter(id => studio.is_due(id)), 0)
  for shelf in 0..studio.kiln.shelving.count {
    invariant has_disturbed_nothing(studio, before) and has_added_safely(studio, before)

    // Repacking is slow, so once a pot has been turned away, those just like it aren't tried.
    var turned_away = Set<Pot>()
    for (id, pot) in waiting(studio) {
      invariant has_disturbed_nothing(studio, before) and has_added_safely(studio, before)

      if turned_away.has(pot) { continue }
      if would_lift_pots(studio.kiln, shelf, pot) and not has_pots_above(begun, shelf) {
        pack_beneath(edit studio, id, pot, shelf)
      } else {
        pack_one(edit studio, id, pot, shelf)
      }

      if not studio.kiln.load.has(id) { turned_away.add(pot) }
    }
  }
}

// Packs these pots as if there were no others on the bench, from the shelf `lowest` upward.
fn pack_only(edit studio: Studio, ids: [Int], lowest: Int) {
  for shelf in lowest..studio.kiln.shelving.count {
    for (id, pot) in waiting(studio) {
      if ids.has(id) { pack_one(edit studio, id, pot, shelf) }
    }
  }
}

// Makes headroom for a pot by unpacking the shelves above it, and packing them again at their new
// height. Otherwise one due piece on a high shelf would shut every shelf below it. If any of those
// pots can't go back, nothing changes.
fn pack_beneath(edit studio: Studio, id: Int, pot: Pot, shelf: Int) {
  lifted = studio.kiln.load.filter((_, placed) => placed.spot.shelf > shelf).keys()
  var trial = copy studio
  for other in lifted { trial.take_out(other) }
  pack_one(edit trial, id, pot, shelf)
  if not trial.kiln.load.has(id) { return }
  pack_only(edit trial, lifted, shelf + 1)
  if lifted.all(other => trial.kiln.load.has(other)) { studio = trial }
}

// Stands a pot from the bench on this shelf, if there's a safe place for it.
fn pack_one(edit studio: Studio, id: Int, pot: Pot, shelf: Int) {
  require studio.pots.get(id) == pot and not studio.kiln.load.has(id)

  spec before = old studio.kiln
  claim has_disturbed_nothing(studio, before) and has_added_safely(studio, before)

  if would_lift_pots(studio.kiln, shelf, pot) { return }
  spot = safe_spot(studio, id, pot, shelf) else return
  studio.place(id, spot) catch _ { return }
  proof lifts_only_shelves_above(before, studio.kiln, id, Placed { form: pot.form, spot })
  prove every _, placed in before.load {
    identical(
      HeatMap(studio.kiln, studio.burner, studio.week.draft, placed.spot.shelf),
      HeatMap(before, studio.burner, studio.week.draft, placed.spot.shelf),
    )
  }
}

// The neighbors' pieces go first, since they cost money if they're left out, and then tall pots. A
// due piece that's had no place so far leads them, as a shelf that's been lifted may suit it.
fn waiting(studio: Studio) -> List<(Int, Pot)> {
  bench = studio.pots.filter((id, _) => not studio.kiln.load.has(id)).into_list()
  bench.sorted_by(
    ((id, pot)) => (
      not studio.is_due(id),
      not studio.ledger.loans.has(id),
      -pot.form.height,
      -pot.glaze.ideal,
    )
  )
}

// Raising a shelf's headroom would move the pots above it into cooler air, and might spoil them.
fn would_lift_pots(kiln: Kiln, shelf: Int, pot: Pot) -> Bool {
  pot.form.height > kiln.headroom(shelf) and has_pots_above(kiln, shelf)
}

fn has_pots_above(kiln: Kiln, shelf: Int) -> Bool {
  kiln.load.any((_, placed) => placed.spot.shelf > shelf)
}

// The first gap from the back wall where the pot would be a prize, or else where it would be fine.
fn safe_spot(studio: Studio, id: Int, pot: Pot, shelf: Int) -> Spot? {
  claim if result is some(spot) { spot.shelf == shelf and is_safe(studio, pot, spot) }

  map = HeatMap(studio.kiln, studio.burner, studio.week.draft, shelf)
  radius = pot.form.radius
  var fine: Spot? = none
  for y in radius..=map.depth - radius by grid {
    for x in radius..=map.width - radius by grid {
      outlook = Outlook(pot.glaze, map.at(x, y), studio.burner)
      if outlook.is_at_risk or not outlook.grade.is_good() { continue }
      spot = Spot { shelf, x, y }
      if not studio.kiln.is_clear(id, Placed { form: pot.form, spot }) { continue }
      if outlook.grade == :prize { return spot }
      if fine is none { fine = spot }
    }
  }

  fine
}
