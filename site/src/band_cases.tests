// The lit band, played on the page.
import test_tabs { BrowserTab, css, open_tab }
import ./player { advice, click_shelf, pack, show_shelf, take_pieces }

with test_tabs

const choose = "Choose a packed pot to swap it with, on any shelf."
const may_move = "A swap may move this shelf, and change its heat."

fn is_band_lit(tab: BrowserTab) -> Bool { tab.count(css(".not-prize, .not-fine")) > 0 }

test "no band is lit on a shelf that a swap would lower, and the line says why" {
  tab = open_tab("/")
  for button in [css(".choice", showing: "Vase"), css(".choice", showing: "Tenmoku")] {
    tab.click(button)
  }

  for button in ["Buy 5 coats, $30", "Throw one tenmoku vase"] { tab.click(button) }
  pack(tab, "Tenmoku vase", [(170, 150)])
  take_pieces(tab, "Inés", 3)
  show_shelf(tab, 2)
  pack(tab, "Inés’s celadon bowl", [(110, 75)])
  show_shelf(tab, 1)
  click_shelf(tab, 170, 150)
  tab.click("Swap")
  show_shelf(tab, 2)
  expect not is_band_lit(tab) and advice(tab) == "Tenmoku vase, best at 1270°. {choose} {may_move}"
  show_shelf(tab, 1)
  expect is_band_lit(tab) and advice(tab).ends_with(choose)

  show_shelf(tab, 2)
  click_shelf(tab, 110, 75)
  expect tab.texts(css(".standing .heat")) == ["1293°"]
  show_shelf(tab, 1)
  expect tab.texts(css(".standing .heat")) == ["1268°"]
}

test "the band is lit for a swap of two mugs, which moves no shelf" {
  tab = open_tab("/")
  pack(tab, "Honey mug", [(385, 55)])
  show_shelf(tab, 2)
  pack(tab, "Cobalt mug", [(205, 195)])
  show_shelf(tab, 1)
  click_shelf(tab, 385, 55)
  tab.click("Swap")
  show_shelf(tab, 2)
  expect is_band_lit(tab) and advice(tab) == "Honey mug, best at 1180°. {choose}"
}
