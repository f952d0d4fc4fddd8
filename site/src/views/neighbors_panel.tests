import test_tabs { BrowserTab, css, open_tab }
import ../player {
  advice, click_shelf, go_to, let_week_pass, open_phone, open_with, open_with_loyal_tomo, pack,
}
import ../rules/studio { studio_with_cash, with_only, with_trust }

with test_tabs

test "an offer shows its terms, and accepting it brings the pieces to the bench" {
  tab = open_tab("/")
  go_to(tab, "Neighbors")
  expect tab.texts(css(".offer:nth-child(2) .deal > *")) == [
    "Tomo: 4 tenmoku mugs",
    "11 cm wide, 10 cm tall",
    "Fire at 1270°, by next week",
    "$16 each, or you owe $30",
  ]
  tab.click("Rent to Tomo for $64")
  expect tab.texts(css(".offer button")) == ["Rent to Inés for $54", "Rent to Wren for $85"]

  pack(tab, "Tomo’s tenmoku mug", [(80, 245)])
  expect tab.is_visible("Agreed: 1 of 4 in the kiln")
  expect tab.is_visible("Tomo’s tenmoku mug, 3 on the bench")
  go_to(tab, "Wheel")
  expect tab.texts(css(".form"))[0] == "Mug You have 6 Market takes 6"
}

test "a double click doesn't also accept the offer that moves up under the pointer" {
  tab = open_tab("/")
  go_to(tab, "Neighbors")
  tab.point_at("Rent to Inés for $54", 20.0, 10.0)
  tab.double_click("Rent to Inés for $54")
  expect tab.texts(css(".promise h3")) == ["Inés: 3 celadon bowls"]
}

test "a promise counts its pieces that would spoil, and those at risk" {
  tab = open_tab("/")
  go_to(tab, "Neighbors")
  tab.click("Rent to Inés for $54")
  pack(tab, "Inés’s celadon bowl", [(190, 200), (100, 75)])
  expect tab.texts(css(".progress")) == ["Agreed: 2 of 3 in the kiln, 1 would spoil, 1 at risk"]
  pack(tab, "Inés’s celadon bowl", [(365, 225)])
  expect tab.texts(css(".progress:not(.done)"))
    == ["Agreed: 3 of 3 in the kiln, 2 would spoil, 1 at risk"]
}

test "a promise looks done only when all of its pieces are in the kiln and safe" {
  tab = open_tab("/")
  go_to(tab, "Neighbors")
  tab.click("Rent to Wren for $85")
  expect tab.texts(css(".progress:not(.done)")) == ["Agreed: 0 of 1 in the kiln"]
  pack(tab, "Wren’s oxblood vase", [(65, 150)])
  expect tab.is_visible("1298°")
  expect tab.texts(css(".progress:not(.done)")) == ["Agreed: 1 of 1 in the kiln, 1 at risk"]

  for y in [150, 170] { click_shelf(tab, 65, y) }
  expect tab.is_visible("1292°")
  expect tab.texts(css(".progress.done")) == ["Agreed: 1 of 1 in the kiln"]
  tab.click("Fire 1 pot")
  expect tab.is_visible("Open the kiln")
}

// What Inés has on offer, and what she's been promised.
fn deals_with_ines(tab: BrowserTab) -> (List<Text>, List<Text>) {
  (tab.texts(css(".offer h3", showing: "Inés")), tab.texts(css(".promise h3")))
}

test "part of an offer can be taken, more joins the same promise, and each taking is undone alone" {
  tab = open_tab("/")
  go_to(tab, "Neighbors")
  expect tab.count(css(".offer select")) == 2
  tab.type("Pieces to take from Inés", "2 of 3")
  tab.click("Rent to Inés for $36")
  expect deals_with_ines(tab) == (["Inés: 1 celadon bowl"], ["Inés: 2 celadon bowls"])
  expect tab.has_text(css(".offer:first-child"), "$18 each, or you owe $35")
  tab.click("Rent to Inés for $18")
  expect deals_with_ines(tab) == ([], ["Inés: 3 celadon bowls"])
  tab.click("Undo")
  expect deals_with_ines(tab) == (["Inés: 1 celadon bowl"], ["Inés: 2 celadon bowls"])
  tab.click("Undo")
  expect tab.is_visible("Rent to Inés for $54")
}

test "a double click on part of an offer doesn't take the rest too" {
  tab = open_tab("/")
  go_to(tab, "Neighbors")
  tab.type("Pieces to take from Inés", "1 of 3")
  tab.point_at("Rent to Inés for $18", 20.0, 10.0)
  tab.double_click("Rent to Inés for $18")
  expect deals_with_ines(tab) == (["Inés: 2 celadon bowls"], ["Inés: 1 celadon bowl"])
}

test "a second Enter on part of an offer doesn't take the rest, and the keys go on from that offer" {
  tab = open_tab("/")
  go_to(tab, "Neighbors")
  tab.focus("Pieces to take from Inés")
  for key in ["up", "up", "tab", "enter", "enter"] { tab.press(key) }
  expect deals_with_ines(tab) == (["Inés: 2 celadon bowls"], ["Inés: 1 celadon bowl"])
  tab.press("tab")
  expect tab.is_focused("Pieces to take from Inés")
  tab.press("control+z")
  expect deals_with_ines(tab) == (["Inés: 3 celadon bowls"], [])
}

test "part of an offer can be taken by touch" {
  tab = open_phone()
  go_to(tab, "Neighbors")
  tab.type("Pieces to take from Inés", "2 of 3")
  expect tab.bounding_box("Pieces to take from Inés").height >= 24.0
  tab.tap("Rent to Inés for $36")
  expect deals_with_ines(tab) == (["Inés: 1 celadon bowl"], ["Inés: 2 celadon bowls"])
}

test "a choice doesn't outlast the offer that it was made for" {
  (first, second) = (open_tab("/"), open_tab("/"))
  for tab in [first, second] {
    go_to(tab, "Neighbors")
    tab.type("Pieces to take from Tomo", "3 of 4")
  }

  second.click("Rent to Tomo for $48")
  first.click("Rent to Tomo for $16")
  expect first.texts(css(".promise h3")) == ["Tomo: 4 tenmoku mugs"]
}

test "the offer, the promise and the bench all say when a loyal neighbor's pieces are due" {
  tab = open_with_loyal_tomo()
  expect tab.is_visible("Fire at 1270°, by week 4")
  tab.click("Rent to Tomo for $40")
  for due in ["by week 4", "by next week"] {
    expect tab.is_visible("Fire at 1270°, {due}")
    expect tab.texts(css(".pile:has(.owner) small")) == ["Tomo’s", due]
    let_week_pass(tab)
  }

  expect tab.is_visible("Fire at 1270°, this week")
  expect tab.texts(css(".pile:has(.owner) small")) == ["Tomo’s, due", "this week"]
}

test "with six wary neighbors nobody calls, and the game goes on" {
  var studio = with_trust(with_only(studio_with_cash(-500), _ => false), [1; 6])
  studio.end_week(1)
  tab = open_with(studio)
  go_to(tab, "Neighbors")
  expect tab.count(css(".offer")) == 0 and tab.is_visible("Nobody is asking this week.")
  expect advice(tab) == "Money is short. Let a week pass on odd jobs."
  let_week_pass(tab)
  expect tab.count(css(".offer")) == 3 and advice(tab).contains("Fire the neighbors’ pots")
}
