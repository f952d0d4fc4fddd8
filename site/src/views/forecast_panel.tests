import test_tabs { css, open_tab }
import ../player { go_to, pack, shelves, show_shelf }

with test_tabs

test "two mugs don't pay for their wood, and the cash falls by the loss" {
  tab = open_tab("/")
  pack(tab, "Honey mug", [(385, 55), (385, 245)])
  expect tab.texts(css("#forecast .accounts div"))
    == ["Your pots $36", "Neighbors’ rent $0", "A week’s wood −$150", "Loss −$114"]
  tab.click("Fire 2 pots")
  tab.reload()
  expect tab.texts(css("#week, #cash")) == ["2", "$6"]
  expect shelves(tab) == ["empty", "empty", "empty"]
  expect tab.texts(css(".pile .name")) == ["Celadon mug", "Cobalt mug"]
}

test "the player is asked before a firing that would let a neighbor down" {
  tab = open_tab("/")
  go_to(tab, "Neighbors")
  tab.click("Rent to Inés for $54")
  pack(tab, "Inés’s celadon bowl", [(190, 200), (100, 75)])
  expect tab.texts(css("#forecast dd")) == ["$0", "$18", "−$70", "−$150", "−$202"]
  expect tab.texts(css(".cover")) == ["Rent covers $18 of the $150 wood"]

  tab.click("Fire 2 pots")
  expect tab.texts(css(".question :is(h2, li, dl div)")) == [
    "Let the neighbors down?",
    "Inés: 1 celadon bowl on shelf 1 would spoil $35",
    "Inés: 1 celadon bowl on the bench due this week $35",
    "Inés: 1 celadon bowl on shelf 1 at risk $35",
    "Owed if the forecast holds $70",
    "At risk if the fire drifts $35 more",
  ]
  tab.click("Keep packing")
  expect tab.texts(css("#week, #cash")) == ["1", "$120"]
  tab.click("Fire 2 pots")
  tab.click("Go ahead and pay")
  tab.reload()
  expect tab.texts(css("#week, #cash")) == ["2", "−$82"]
}

test "a week that two tabs both end is only settled once" {
  (first, second) = (open_tab("/"), open_tab("/"))
  go_to(first, "Neighbors")
  first.click("Rent to Inés for $54")
  for tab in [first, second] { tab.click("Let the week pass") }
  for tab in [first, second] { tab.click("Go ahead and pay") }
  expect second.texts(css("#week, #cash")) == ["2", "$55"]
}

test "the tally shows that a vase has cooled a mug on the shelf above" {
  tab = open_tab("/")
  show_shelf(tab, 2)
  pack(tab, "Celadon mug", [(160, 245)])
  expect tab.texts(css(".tally li")) == ["1 prize"]
  go_to(tab, "Neighbors")
  tab.click("Rent to Wren for $85")
  show_shelf(tab, 1)
  pack(tab, "Wren’s oxblood vase", [(65, 150)])
  expect tab.texts(css(".tally li")) == ["1 fine", "1 second", "1 at risk"]
  expect tab.texts(css(".standing text")) == ["Fine?", "1298°", "Wren"]
}
