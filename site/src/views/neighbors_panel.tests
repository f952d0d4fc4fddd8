import test_tabs { css, open_tab }
import ../player { advice, click_shelf, go_to, pack, pile, shelves, show_shelf }

with test_tabs

test "an offer shows its terms, and accepting it brings the pieces to the bench" {
  tab = open_tab("/")
  go_to(tab, "Neighbors")
  expect tab.texts(css(".offer:nth-child(2) .deal > *")) == [
    "Tomo: 4 tenmoku mugs",
    "11 cm wide, 10 cm tall",
    "Fire at 1270°, by next week",
    "$16 each, or you owe $30",
  ]
  tab.click("Rent to Tomo for $64")
  expect tab.texts(css(".offer button")) == ["Rent to Inés for $54", "Rent to Wren for $85"]

  pack(tab, "Tomo’s tenmoku mug", [(80, 245)])
  expect tab.is_visible("Agreed: 1 of 4 in the kiln")
  expect tab.is_visible("Tomo’s tenmoku mug, 3 on the bench")
  go_to(tab, "Wheel")
  expect tab.texts(css(".form"))[0] == "Mug You have 6 Market takes 6"
}

test "a double click doesn't also accept the offer that moves up under the pointer" {
  tab = open_tab("/")
  go_to(tab, "Neighbors")
  tab.point_at("Rent to Inés for $54", 20.0, 10.0)
  tab.double_click("Rent to Inés for $54")
  expect tab.texts(css(".promise h3")) == ["Inés: 3 celadon bowls"]
}

test "a neighbor's vase can leave no height for a jug on another shelf" {
  tab = open_tab("/")
  tab.click("Jug")
  tab.click("Throw one cobalt jug")
  go_to(tab, "Neighbors")
  tab.click("Rent to Wren for $85")
  pack(tab, "Wren’s oxblood vase", [(65, 150)])

  show_shelf(tab, 2)
  tab.click(pile("Cobalt jug"))
  click_shelf(tab, 240, 150)
  expect advice(tab).contains("Too tall") and shelves(tab) == ["1 pot, 25 cm", "empty", "empty"]
  show_shelf(tab, 1)
  click_shelf(tab, 240, 150)
  expect shelves(tab) == ["2 pots, 25 cm", "empty", "empty"]
}

test "a promise counts its pieces that would spoil, and those at risk" {
  tab = open_tab("/")
  go_to(tab, "Neighbors")
  tab.click("Rent to Inés for $54")
  pack(tab, "Inés’s celadon bowl", [(190, 200), (100, 75)])
  expect tab.texts(css(".progress")) == ["Agreed: 2 of 3 in the kiln, 1 would spoil, 1 at risk"]
  pack(tab, "Inés’s celadon bowl", [(365, 225)])
  expect tab.texts(css(".progress:not(.done)"))
    == ["Agreed: 3 of 3 in the kiln, 2 would spoil, 1 at risk"]
}

test "a promise looks done only when all of its pieces are in the kiln and safe" {
  tab = open_tab("/")
  go_to(tab, "Neighbors")
  tab.click("Rent to Wren for $85")
  expect tab.texts(css(".progress:not(.done)")) == ["Agreed: 0 of 1 in the kiln"]
  pack(tab, "Wren’s oxblood vase", [(65, 150)])
  expect tab.is_visible("1298°")
  expect tab.texts(css(".progress:not(.done)")) == ["Agreed: 1 of 1 in the kiln, 1 at risk"]

  for y in [150, 170] { click_shelf(tab, 65, y) }
  expect tab.is_visible("1292°")
  expect tab.texts(css(".progress.done")) == ["Agreed: 1 of 1 in the kiln"]
  tab.click("Fire 1 pot")
  expect tab.is_visible("Open the kiln")
}
