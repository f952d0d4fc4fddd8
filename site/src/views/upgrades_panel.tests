import test_tabs { css, in_row }
import ../player { go_to, open_with_cash, pack, shelves }

with test_tabs

test "thinner shelves add a shelf and some height, and leave the pots in place" {
  tab = open_with_cash(800)
  pack(tab, "Honey mug", [(385, 55)])
  go_to(tab, "Upgrades")
  tab.double_click("Buy for $220")
  expect shelves(tab) == ["1 pot, 10 cm", "empty", "empty", "empty"]
  expect tab.texts(css("#cash, #spare")) == ["$580", "32 cm to the roof"]
  expect tab.is_disabled(in_row("Brick arch kiln", "$600, with $20 to go"))
}

test "better burners warm the far end, and steady the fire" {
  tab = open_with_cash(280)
  go_to(tab, "Upgrades")
  tab.click("Buy for $280")
  expect tab.texts(css("#cash, .corner")) == ["$0", "1292°", "1207°"]
  expect tab.is_visible("The fire may drift ±7°")
}

test "a larger kiln is taller, and burns more wood" {
  tab = open_with_cash(600)
  go_to(tab, "Upgrades")
  tab.click("Buy for $600")
  expect tab.texts(css("#spare, .cover"))
    == ["48 cm to the roof", "Rent covers $0 of the $260 wood"]
}
