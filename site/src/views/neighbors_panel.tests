import test_tabs { css, open_tab }
import ../player { advice, click_shelf, go_to, pack, pile, shelves, show_shelf }

with test_tabs

test "an offer shows its terms, and accepting it brings the pieces to the bench" {
  tab = open_tab("/")
  go_to(tab, "Neighbors")
  expect tab.texts(css(".offer:nth-child(2) .deal > *")) == [
    "Tomo: 4 tenmoku mugs",
    "11 cm wide, 10 cm tall",
    "Fire at 1270°, by next week",
    "$16 each, or you owe $30",
  ]
  tab.click("Rent to Tomo for $64")
  expect tab.texts(css(".offer button")) == ["Rent to Inés for $54", "Rent to Wren for $85"]

  pack(tab, "Tomo’s tenmoku mug", [(80, 245)])
  expect tab.is_visible("Agreed: 1 of 4 in the kiln")
  expect tab.is_visible("Tomo’s tenmoku mug, 3 on the bench")
  go_to(tab, "Wheel")
  expect tab.is_visible("6 of 6 wanted")
}

test "a double click doesn't also accept the offer that moves up under the pointer" {
  tab = open_tab("/")
  go_to(tab, "Neighbors")
  tab.point_at("Rent to Inés for $54", 20.0, 10.0)
  tab.double_click("Rent to Inés for $54")
  expect tab.texts(css(".promise h3")) == ["Inés: 3 celadon bowls"]
}

test "a neighbor's vase can leave no height for a jug on another shelf" {
  tab = open_tab("/")
  tab.click("Jug")
  tab.click("Throw one cobalt jug")
  go_to(tab, "Neighbors")
  tab.click("Rent to Wren for $85")
  pack(tab, "Wren’s oxblood vase", [(65, 150)])

  show_shelf(tab, 2)
  tab.click(pile("Cobalt jug"))
  click_shelf(tab, 240, 150)
  expect advice(tab).contains("Too tall") and shelves(tab) == ["1 pot, 25 cm", "empty", "empty"]
  show_shelf(tab, 1)
  click_shelf(tab, 240, 150)
  expect shelves(tab) == ["2 pots, 25 cm", "empty", "empty"]
}
