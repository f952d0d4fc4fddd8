import test_tabs { css, open_tab }
import ../player { go_to, open_with, pack, take_pieces, trust_rows }
import ../rules/studio { Studio, with_luck, with_trust }

with test_tabs

test "in a new game all six are friendly, calling or not" {
  tab = open_tab("/")
  go_to(tab, "Neighbors")
  expect trust_rows(tab)
    == ["Inés", "Tomo", "Wren", "Abe", "Marit", "Kofi"].map(name => "{name} 5 friendly usual fees")
}

test "each neighbor has their word and their fees, and a new figure only if it would change" {
  tab = open_with(with_trust(Studio(), [0, 2, 3, 7, 8, 10]))
  go_to(tab, "Neighbors")
  expect trust_rows(tab) == [
    "Inés 0 → 1 wary no offers",
    "Tomo 2 → 3 wary no offers",
    "Wren 3 friendly fees −20%",
    "Abe 7 friendly fees +20%",
    "Marit 8 → 7 loyal fees +30%",
    "Kofi 10 → 9 loyal fees +50%",
  ]
  for offer in ["Inés for $54", "Wren for $85"] { tab.click("Rent to {offer}") }
  expect tab.texts(css("#trust .figure"))[..3] == ["0", "2 → 3", "3 → 0"]
}

// At 1279°, these leave the mug a prize, make it fine, and spoil it.
test "a neighbor's forecast trust is the same however the fire will really drift" {
  luck = each(-100, 25, 100)
  tab = open_with(with_luck(Studio(), luck))
  take_pieces(tab, "Tomo", 1)
  pack(tab, "Tomo’s tenmoku mug", [(55, 230)])
  expect tab.is_visible("1279°") and trust_rows(tab)[1] == "Tomo 5 → 7 friendly usual fees"
}

test "the offers come first, on a phone too" {
  tab = open_with(with_trust(Studio(), [10; 6]))
  tab.resize(each(320, 1280), 740)
  go_to(tab, "Neighbors")
  expect tab.bounding_box(css("#trust")).y > tab.bounding_box(css(".offer:last-child")).y
  expect not tab.overflows_horizontally(css("html"))
}
