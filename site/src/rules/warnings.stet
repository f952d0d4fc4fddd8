// What the player is told, before the week ends, about pots that may not come out well.
import ./heat { forecast }
import ./outlook { Outlook, Safety }
import ./studio { Studio }

// This is none for a pot that isn't in the kiln.
pub fn safety_of(studio: Studio, id: Int) -> Safety? {
  (pot, placed) = (try studio.pots.get(id), try studio.kiln.load.get(id))
  heat = forecast(studio.kiln, studio.burner, studio.week.draft, placed.spot)
  Outlook(pot.glaze, heat, studio.burner).safety()
}
