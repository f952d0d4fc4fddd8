import test_tabs { BrowserTab, css }
import ../player { go_to, open_with_cash, take_pieces }

with test_tabs

fn titles(tab: BrowserTab) -> List<Text> { tab.texts(css("[aria-label=Workshop] [role=tab]")) }

test "the tabs count the offers that are open, and the upgrades that the cash would buy" {
  tab = open_with_cash(300)
  expect titles(tab) == ["Wheel", "Neighbors 3", "Upgrades 3"]
  go_to(tab, "Neighbors")
  tab.click("Rent to Wren for $85")
  expect titles(tab)[1] == "Neighbors 2"
  take_pieces(tab, "Inés", 1)
  expect titles(tab)[1] == "Neighbors 2"
  take_pieces(tab, "Inés", 2)
  take_pieces(tab, "Tomo", 4)
  expect titles(tab)[1] == "Neighbors"
  expect tab.texts(css("ul:has(> .promise) + .note")) == ["Nobody else is asking this week."]

  go_to(tab, "Wheel")
  tab.click("Buy 10 kg, $10")
  expect titles(tab) == ["Wheel", "Neighbors", "Upgrades 2"]
}
