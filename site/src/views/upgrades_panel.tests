import test_tabs { BrowserTab, css, in_row }
import ../player { go_to, open_with, open_with_cash, pack, shelves }
import ../rules/studio { Equipment, studio_with }

with test_tabs

test "thinner shelves add a shelf and some height, and leave the pots in place" {
  tab = open_with_cash(800)
  pack(tab, "Honey mug", [(385, 55)])
  go_to(tab, "Upgrades")
  tab.double_click("Buy for $220")
  expect shelves(tab) == ["1 pot, 10 cm", "empty", "empty", "empty"]
  expect tab.texts(css("#cash, #spare")) == ["$580", "32 cm to the roof"]
  expect tab.is_disabled(in_row("Brick arch kiln", "$600, with $20 to go"))
}

test "better burners warm the far end, and steady the fire" {
  tab = open_with_cash(280)
  go_to(tab, "Upgrades")
  tab.click("Buy for $280")
  expect tab.texts(css("#cash, .corner")) == ["$0", "1292°", "1207°"]
  expect tab.is_visible("The fire may drift ±7°")
}

test "a larger kiln is taller, and burns more wood" {
  tab = open_with_cash(600)
  go_to(tab, "Upgrades")
  tab.click("Buy for $600")
  expect tab.texts(css("#spare, .cover"))
    == ["48 cm to the roof", "Rent covers $0 of the $260 wood"]
}

test "once the last upgrade is bought, the list says that there are no more" {
  all_but_one = Equipment { chamber: :hill, shelving: :carbide, burner: :grate, crew: :thrower }
  tab = open_with(studio_with(all_but_one, 500))
  go_to(tab, "Upgrades")
  no_more = "You have the best of everything. Now fill it."
  expect not tab.is_visible(no_more)
  tab.click("Buy for $500")
  expect tab.is_visible(no_more) and tab.count(css(".upgrade")) == 0
}

test "an upgrade says what it has harmed, and says nothing if it harms nothing" {
  tab = open_with_cash(280)
  pack(tab, "Honey mug", [(385, 55), (385, 245)])
  expect tab.is_visible("1195°")
  go_to(tab, "Upgrades")
  tab.click("Buy for $280")
  expect tab.is_visible("1222°")
  expect tab.is_visible(
    "That upgrade made 1 packed pot less safe. It isn’t a neighbor’s. Undo takes the purchase back."
  )
  for button in ["Undo", "Buy for $220"] { tab.click(button) }
  expect tab.texts(css("#cash, .toast")) == ["$60"]
}

fn put_tomos_mug_at_risk() -> BrowserTab {
  tab = open_with_cash(220)
  go_to(tab, "Neighbors")
  tab.click("Rent to Tomo for $64")
  pack(tab, "Tomo’s tenmoku mug", [(55, 245)])
  go_to(tab, "Upgrades")
  tab.click("Buy for $220")
  tab
}

test "a neighbor's prize that's now at risk counts, and the message can undo the purchase" {
  tab = put_tomos_mug_at_risk()
  expect tab.is_visible("1280°") and tab.texts(css(".tally li")) == ["1 prize", "1 at risk"]
  expect tab.is_visible(
    "That upgrade made 1 packed pot less safe. It’s a neighbor’s. Undo takes the purchase back."
  )
  tab.click("Take it back")
  expect tab.is_visible("1278°") and tab.texts(css("#cash, .toast")) == ["$220"]
}

test "an upgrade's message goes when Undo would take back some other move" {
  tab = put_tomos_mug_at_risk()
  go_to(tab, "Neighbors")
  expect tab.count(css(".toast")) == 1
  tab.click("Rent to Wren for $85")
  expect tab.count(css(".toast")) == 0
}

test "an upgrade's message counts several pots" {
  (neighbors, whose) =
    each((0, "None is a neighbor’s"), (1, "1 is a neighbor’s"), (2, "2 are neighbors’"))
  expect harm_text(Harm { pots: 3, neighbors }).contains("3 packed pots less safe. {whose}. Undo")
}
