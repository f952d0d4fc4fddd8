// The heat that the lit band goes by. Moving a pot can raise or lower the shelf that it's brought to,
// so that isn't always the heat that the shelf has now.
import ./heat { HeatMap }
import ./kiln { Kiln }
import ./pots { Form }
import ./studio { Studio }

// The shelf's heat once this pot has left its place, and so with the pot anywhere on that shelf.
pub fn heat_for_setting_down(studio: Studio, id: Int, shelf: Int) -> HeatMap {
  var kiln = copy studio.kiln
  kiln.remove(id)
  HeatMap(kiln, studio.burner, studio.week.draft, shelf)
}

// Returns none if an allowed swap with any pot on the shelf would raise or lower it.
pub fn heat_for_swapping(studio: Studio, id: Int, form: Form, shelf: Int) -> HeatMap? {
  kiln = studio.kiln
  for other, there in kiln.load {
    if other == id or there.spot.shelf != shelf { continue }
    if swapped(kiln, id, form, other) is some(after)
        and after.elevation(shelf) != kiln.elevation(shelf) {
      return none
    }
  }

  HeatMap(kiln, studio.burner, studio.week.draft, shelf)
}

fn swapped(kiln: Kiln, id: Int, form: Form, other: Int) -> Kiln? {
  var after = copy kiln
  after.swap(id, form, other) catch _ { return none }
  after
}
