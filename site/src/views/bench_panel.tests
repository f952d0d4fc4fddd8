import test_tabs { css }
import ../player { go_to, open_with_cash, shelves }

with test_tabs

test "an apprentice doubles the hours and packs the bench, and the kiln can be unpacked" {
  tab = open_with_cash(300)
  expect not tab.is_visible("Apprentice, pack these")
  go_to(tab, "Upgrades")
  tab.click("Hire for $300")
  go_to(tab, "Wheel")
  expect tab.is_visible("28 hours")

  tab.click("Apprentice, pack these")
  expect tab.is_visible("Fire 6 pots") and tab.count(css(".pile")) == 0
  tab.click("Unpack all")
  expect shelves(tab) == ["empty", "empty", "empty"] and tab.count(css(".pile")) == 3
}
