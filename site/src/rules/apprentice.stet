// The apprentice packs what's left on the bench. They start with the pieces that are due, then fill
// one shelf at a time, and leave out any pot that they can't stand somewhere safe.
import ./bench { on_bench }
import ./heat { HeatMap, forecast }
import ./kiln { Kiln, Placed, Spot, ignores_shelves_above, lifts_only_shelves_above }
import ./outlook { Outlook }
import ./pots { Pot }
import ./studio { Studio }

const grid = 10

// Whether a pot that stands here comes out fine or better, however the fire drifts.
spec fn is_safe(studio: Studio, pot: Pot, spot: Spot) -> Bool {
  heat = forecast(studio.kiln, studio.burner, studio.week.draft, spot)
  (heat - pot.glaze.ideal).abs() + studio.burner.drift <= 2 * pot.glaze.leeway
}

// Whether a pot that was in the kiln is still in its place, and will get the same heat there.
spec fn is_undisturbed(studio: Studio, before: Kiln, id: Int, placed: Placed) -> Bool {
  (burner, draft) = (studio.burner, studio.week.draft)
  studio.kiln.load.get(id) == placed
    and forecast(studio.kiln, burner, draft, placed.spot)
      == forecast(before, burner, draft, placed.spot)
}

spec fn has_disturbed_nothing(studio: Studio, before: Kiln) -> Bool {
  every id, placed in before.load { is_undisturbed(studio, before, id, placed) }
}

// Whether each pot that has been put in since `before` is safe, with the kiln as it now stands.
spec fn has_added_safely(studio: Studio, before: Kiln) -> Bool {
  every id, placed in studio.kiln.load {
    before.load.has(id) or (studio.pots.get(id) is some(pot) and is_safe(studio, pot, placed.spot))
  }
}

spec fn holds_all_of(kiln: Kiln, other: Kiln) -> Bool {
  every id, _ in other.load { kiln.load.has(id) }
}

pub fn pack_the_rest(edit studio: Studio) {
  spec before = old studio.kiln
  claim has_disturbed_nothing(studio, before)
  claim has_added_safely(studio, before)
  claim studio.is_repacking_of(old studio)

  // A due piece that was packed may be moved for the pots that come afterward, but stays in the
  // kiln.
  spec due_alone = with_due_packed(old studio).kiln
  claim holds_all_of(studio.kiln, due_alone)

  begun = copy studio.kiln
  studio = with_due_packed(studio)
  for shelf in 0..studio.kiln.shelving.count {
    // Repacking is slow, so once a pot has been turned away, those just like it aren't tried.
    var turned_away = Set<Pot>()
    for (id, pot) in waiting(studio) {
      // The claims hold after each pot, and not just at the end.
      invariant has_disturbed_nothing(studio, before) and has_added_safely(studio, before)
      invariant studio.is_repacking_of(old studio) and holds_all_of(studio.kiln, due_alone)

      if turned_away.has(pot) { continue }
      if would_lift_pots(studio.kiln, shelf, pot) {
        pack_beneath(edit studio, begun, id, pot, shelf)
      } else {
        spec earlier = studio
        pack_one(edit studio, id, pot, shelf)
        proof safe_steps_add_up(before, earlier, studio)
        prove holds_all_of(studio.kiln, due_alone)
      }

      if not studio.kiln.load.has(id) { turned_away.add(pot) }
    }
  }
}

// How many pots the apprentice left on the bench, and how many of those are due. `needs_lifting` is
// whether any is too tall to go beneath the pots that were packed before they were asked.
pub data Leftovers { pots: Int, due: Int, needs_lifting: Bool }

pub fn Leftovers.new(begun: Kiln, after: Studio) -> Leftovers {
  left = on_bench(after)
  Leftovers {
    pots: left.size,
    due: left.count((id, _) => after.is_due(id)),
    needs_lifting: left.any((_, pot) => is_too_tall_to_go_under(begun, pot)),
  }
}

fn with_due_packed(studio: Studio) -> Studio {
  var packed = copy studio
  pack_only(edit packed, studio.pots.keys().filter(id => studio.is_due(id)), 0)
  packed
}

// Packs these pots as if there were no others on the bench, from the shelf `lowest` upward.
fn pack_only(edit studio: Studio, ids: [Int], lowest: Int) {
  spec before = old studio.kiln
  claim has_disturbed_nothing(studio, before) and has_added_safely(studio, before)
  claim studio.is_repacking_of(old studio)

  for shelf in lowest..studio.kiln.shelving.count {
    invariant has_disturbed_nothing(studio, before) and has_added_safely(studio, before)

    for (id, pot) in waiting(studio) {
      if ids.has(id) { pack_one(edit studio, id, pot, shelf) }
    }
  }
}

// Makes headroom for a pot by unpacking the shelves above it, and packing them again at their new
// height. Otherwise one due piece on a high shelf would shut every shelf below it. If any of those
// pots can't go back, or are in the kiln as the player had `begun` it, nothing changes.
fn pack_beneath(edit studio: Studio, begun: Kiln, id: Int, pot: Pot, shelf: Int) {
  require studio.pots.get(id) == pot and not studio.kiln.load.has(id)
  proved require has_disturbed_nothing(studio, begun) and has_added_safely(studio, begun)
  claim has_disturbed_nothing(studio, begun) and has_added_safely(studio, begun)
  claim studio.is_repacking_of(old studio) and holds_all_of(studio.kiln, old studio.kiln)

  if has_pots_above(begun, shelf) { return }
  var trial = copy studio
  lifted = unpack_above(edit trial, shelf)
  prove has_disturbed_nothing(trial, begun) and has_added_safely(trial, begun)
  pack_one(edit trial, id, pot, shelf)
  prove has_disturbed_nothing(trial, begun) and has_added_safely(trial, begun)
  if not trial.kiln.load.has(id) { return }
  pack_only(edit trial, lifted, shelf + 1)
  prove every other, placed in (old studio).kiln.load {
    placed.spot.shelf > shelf or trial.kiln.load.get(other) == placed
  }

  if lifted.all(other => trial.kiln.load.has(other)) { studio = trial }
}

// Returns the pots that were taken out.
fn unpack_above(edit studio: Studio, shelf: Int) -> List<Int> {
  spec before = old studio.kiln
  claim studio.is_repacking_of(old studio)
  claim every id, placed in before.load {
    if placed.spot.shelf > shelf {
      result.has(id)
    } else {
      is_undisturbed(studio, before, id, placed)
    }
  }

  claim every id, placed in studio.kiln.load {
    before.load.get(id) == placed and placed.spot.shelf <= shelf
  }

  lifted = studio.kiln.load.filter((_, placed) => placed.spot.shelf > shelf).keys()
  for at, id in lifted {
    invariant every other: Int {
      studio.kiln.load.get(other)
        == if lifted[..at].has(other) { none } else { before.load.get(other) }
    }

    studio.take_out(id)
  }

  proof ignores_shelves_above(before, studio.kiln, shelf)
  lifted
}

// Stands a pot from the bench on this shelf, if there's a safe place for it.
fn pack_one(edit studio: Studio, id: Int, pot: Pot, shelf: Int) {
  require studio.pots.get(id) == pot and not studio.kiln.load.has(id)

  spec before = old studio.kiln
  claim has_disturbed_nothing(studio, before) and has_added_safely(studio, before)

  if would_lift_pots(studio.kiln, shelf, pot) { return }
  spot = safe_spot(studio, id, pot, shelf) else return
  studio.place(id, spot) catch _ { return }
  proof lifts_only_shelves_above(before, studio.kiln, id, Placed { form: pot.form, spot })
  prove every _, placed in before.load {
    identical(
      HeatMap(studio.kiln, studio.burner, studio.week.draft, placed.spot.shelf),
      HeatMap(before, studio.burner, studio.week.draft, placed.spot.shelf),
    )
  }
}

// The neighbors' pieces go first, since they cost money if they're left out, and then tall pots. A
// due piece that's had no place so far leads them, as a shelf that's been lifted may suit it.
fn waiting(studio: Studio) -> List<(Int, Pot)> {
  on_bench(studio)
    .into_list()
    .sorted_by(
      ((id, pot)) => (
        not studio.is_due(id),
        not studio.ledger.loans.has(id),
        -pot.form.height,
        -pot.glaze.ideal,
      )
    )
}

// Raising a shelf's headroom would move the pots above it into cooler air, and might spoil them.
fn would_lift_pots(kiln: Kiln, shelf: Int, pot: Pot) -> Bool {
  pot.form.height > kiln.headroom(shelf) and has_pots_above(kiln, shelf)
}

// Whether the pot is too tall for some shelf that's beneath a pot in this kiln.
fn is_too_tall_to_go_under(kiln: Kiln, pot: Pot) -> Bool {
  for shelf in 0..kiln.shelving.count {
    if would_lift_pots(kiln, shelf, pot) { return true }
  }

  false
}

fn has_pots_above(kiln: Kiln, shelf: Int) -> Bool {
  kiln.load.any((_, placed) => placed.spot.shelf > shelf)
}

// The first gap from the back wall where the pot would be a prize, or else where it would be fine.
fn safe_spot(studio: Studio, id: Int, pot: Pot, shelf: Int) -> Spot? {
  claim if result is some(spot) { spot.shelf == shelf and is_safe(studio, pot, spot) }

  map = HeatMap(studio.kiln, studio.burner, studio.week.draft, shelf)
  radius = pot.form.radius
  var fine: Spot? = none
  for y in radius..=map.depth - radius by grid {
    for x in radius..=map.width - radius by grid {
      outlook = Outlook(pot.glaze, map.at(x, y), studio.burner)
      if outlook.safety != :safe { continue }
      spot = Spot { shelf, x, y }
      if not studio.kiln.is_clear(id, Placed { form: pot.form, spot }) { continue }
      if outlook.grade == :prize { return spot }
      if fine is none { fine = spot }
    }
  }

  fine
}

// A pot that was packed safely stays safe through a later step that disturbs nothing.
proof fn safe_steps_add_up(before: Kiln, earlier: Studio, later: Studio) {
  require has_disturbed_nothing(earlier, before) and has_added_safely(earlier, before)
  require has_disturbed_nothing(later, earlier.kiln) and has_added_safely(later, earlier.kiln)
  require later.is_repacking_of(earlier)
  claim has_disturbed_nothing(later, before) and has_added_safely(later, before)
}
