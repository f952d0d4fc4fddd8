// The heat that the lit band goes by. Moving a pot can raise or lower the shelf that it's brought
// to, so that isn't always the heat that the shelf has now.
import ./heat { HeatMap }
import ./kiln { Kiln, Placed, lifts_only_shelves_above }
import ./pots { Form }
import ./studio { Studio }

// The shelf's heat once this pot has left its place, and so with the pot anywhere on that shelf.
pub fn heat_for_setting_down(studio: Studio, id: Int, shelf: Int) -> HeatMap {
  require 0 <= shelf < studio.kiln.shelving.count

  // Wherever the pot is then stood on it, the shelf has just the heat that the band showed.
  claim every after: Kiln, placed: Placed {
    if placed.spot.shelf == shelf and is_with_pot_moved(after, studio.kiln, id, placed) {
      result == HeatMap(after, studio.burner, studio.week.draft, shelf)
    }
  }

  var kiln = copy studio.kiln
  kiln.remove(id)
  prove every after: Kiln, placed: Placed {
    if placed.spot.shelf == shelf and is_with_pot_moved(after, studio.kiln, id, placed) {
      after.elevation(shelf) == kiln.elevation(shelf)
    }
  } by {
    lifts_only_shelves_above(kiln, after, id, placed)
  }

  HeatMap(kiln, studio.burner, studio.week.draft, shelf)
}

// Returns none if an allowed swap with any pot on the shelf would raise or lower it.
pub fn heat_for_swapping(studio: Studio, id: Int, form: Form, shelf: Int) -> HeatMap? {
  claim (result is none) == any other, there in studio.kiln.load {
    other != id
      and there.spot.shelf == shelf
      and swapped(studio.kiln, id, form, other) is some(after)
      and after.elevation(shelf) != studio.kiln.elevation(shelf)
  }

  // Whichever pot is chosen, the shelf then has just the heat that the band showed.
  claim every other, there in studio.kiln.load {
    if result is some(map)
        and other != id
        and there.spot.shelf == shelf
        and swapped(studio.kiln, id, form, other) is some(after) {
      map == HeatMap(after, studio.burner, studio.week.draft, shelf)
    }
  }

  kiln = studio.kiln
  for other, there in kiln.load {
    if other == id or there.spot.shelf != shelf { continue }
    if swapped(kiln, id, form, other) is some(after)
        and after.elevation(shelf) != kiln.elevation(shelf) {
      return none
    }
  }

  HeatMap(kiln, studio.burner, studio.week.draft, shelf)
}

fn swapped(kiln: Kiln, id: Int, form: Form, other: Int) -> Kiln? {
  var after = copy kiln
  after.swap(id, form, other) catch _ { return none }
  after
}

spec fn is_with_pot_moved(after: Kiln, before: Kiln, id: Int, placed: Placed) -> Bool {
  (after.chamber, after.shelving) == (before.chamber, before.shelving)
    and after.load.get(id) == placed
    and every other: Int {
      other == id or after.load.get(other) == before.load.get(other)
    }
}
