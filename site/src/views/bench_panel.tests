import test_tabs { css }
import ../player {
  advice, go_to, open_with, open_with_cash, pack, saved_game, shelves, show_shelf, take_pieces,
}
import ../rules/kiln { Spot }
import ../rules/pots { Form, Pot }
import ../rules/studio { Equipment, Studio, busy_studio, first_equipment }

with test_tabs

test "an apprentice doubles the hours and packs the bench, and the kiln can be unpacked" {
  tab = open_with_cash(300)
  expect not tab.is_visible("Apprentice, pack these")
  go_to(tab, "Upgrades")
  tab.click("Hire for $300")
  go_to(tab, "Wheel")
  expect tab.is_visible("28 hours")

  tab.click("Apprentice, pack these")
  expect tab.is_visible("Fire 6 pots") and tab.count(css(".pile")) == 0
  expect advice(tab).starts_with("The wood costs the same full or empty.")
  tab.click("Unpack all")
  expect advice(tab).starts_with("Pick a pot from the bench")
  expect shelves(tab) == ["empty", "empty", "empty"] and tab.count(css(".pile")) == 3
}

test "the apprentice says how many pots they left out, and how many of those are due" {
  tab = open_with_cash(300)
  for index, title in ["Honey mug", "Honey mug", "Cobalt mug"] {
    show_shelf(tab, index + 1)
    pack(tab, title, [(385, 55)])
  }

  go_to(tab, "Neighbors")
  tab.click("Rent to Wren for $85")
  go_to(tab, "Upgrades")
  tab.click("Hire for $300")
  tab.click("Apprentice, pack these")
  counts = "no safe place for 1 pot. That leaves out 1 piece that’s due this week."
  expect tab.is_visible("Your apprentice found {counts} {wont_lift}")
  expect tab.texts(css(".pile .name")) == ["Oxblood vase"]
}

test "with all three offers taken, the apprentice packs everything that's due" {
  tab = open_with_cash(300)
  go_to(tab, "Upgrades")
  tab.click("Hire for $300")
  go_to(tab, "Neighbors")
  for offer in ["Inés for $54", "Tomo for $64", "Wren for $85"] { tab.click("Rent to {offer}") }
  tab.click("Apprentice, pack these")
  expect tab.texts(css(".pile .due")) == []
  expect tab.is_visible("Your apprentice found no safe place for 7 pots.")
  expect not tab.texts(css("#forecast dt")).has("Compensation")

  tab.click(css("#forecast .primary"))
  tab.click("Open the kiln")
  fates = tab.texts(css(".rack small:last-child"))
  expect fates.count(fate => fate == "back to Inés") == 3 and fates.has("back to Wren")
  expect fates.has("sold")
}

const wont_lift =
  "They won’t lift pots that were already packed. Unpack the upper shelves, and ask again."

test "the apprentice says why they left the shelves under a packed pot bare, and only then" {
  tab = open_with_cash(300)
  go_to(tab, "Upgrades")
  tab.click("Hire for $300")
  take_pieces(tab, "Inés", 3)
  show_shelf(tab, 3)
  pack(tab, "Cobalt mug", [(205, 195)])
  tab.click("Apprentice, pack these")
  expect shelves(tab)[..2] == ["empty", "empty"]
  counts = "no safe place for 4 pots. That leaves out 3 pieces that are due this week."
  expect tab.texts(css(".toast")) == ["Your apprentice found {counts} {wont_lift} ×"]

  tab.click(css(".toast button"))
  for button in ["Unpack all", "Apprentice, pack these"] { tab.click(button) }
  expect shelves(tab).map(it => it.first_bytes(6)) == ["4 pots", "2 pots", "3 pots"]
  expect tab.count(css(".toast")) == 0

  for button in ["Rent to Wren for $85", "Rent to Tomo for $64"] { tab.click(button) }
  for button in ["Unpack all", "Apprentice, pack these"] { tab.click(button) }
  expect tab.texts(css(".toast")) == ["Your apprentice found no safe place for 7 pots. ×"]
}

// Whether the pot is taller than every pot on some shelf that's beneath one that the player packed.
fn is_taller_than_a_shelf_beneath(after: Studio, id: Int, before: Studio) -> Bool {
  for _, packed in before.kiln.load {
    for shelf in 0..packed.spot.shelf {
      beside = after.kiln.load.values().filter(placed => placed.spot.shelf == shelf)
      if beside.all(placed => placed.form.height < after.pots[id].form.height) { return true }
    }
  }

  false
}

test "the apprentice says that they won't lift pots just when one is too tall to go under another" {
  set_time_limit(120s)
  hired = Equipment { ..first_equipment, crew: :apprentice }

  // The player has begun with a pot of each of these forms, on the shelf that's beside it.
  begun: List<(Form, Int)> = each(
    [],
    [(Form.mug, 0)],
    [(Form.plate, 1)],
    [(Form.mug, 2)],
    [(Form.plate, 0), (Form.mug, 1)],
    [(Form.mug, 0), (Form.mug, 1)],
    [(Form.vase, 0), (Form.plate, 1)],
    [(Form.vase, 0), (Form.plate, 2)],
  )
  var before =
    busy_studio(hired, begun.map(((form, _)) => Pot { form, glaze: :cobalt }), each(0..3))
  for at, id in before.pots.keys()[before.pots.size - begun.size..] {
    before.place(id, Spot { shelf: begun[at].1, x: 220, y: 150 })
  }

  tab = open_with(before)
  tab.click("Apprentice, pack these")
  after = saved_game(tab)
  left = after.pots.keys().filter(id => not after.kiln.load.has(id))
  expect tab.texts(css(".toast")).any(message => message.ends_with("{wont_lift} ×"))
    == left.any(id => is_taller_than_a_shelf_beneath(after, id, before))
}
