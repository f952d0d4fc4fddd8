import test_tabs { css, open_tab }
import ../player { go_to, pack }

with test_tabs

test "empty books say so" {
  tab = open_tab("/")
  tab.click("The books")
  expect tab.is_visible("No week has ended yet.")
  tab.click("Neighbors’ pieces")
  expect tab.is_visible("No neighbor has left a piece with you yet.")
}

test "the books list each week and each piece once, with the newest first" {
  tab = open_tab("/")
  go_to(tab, "Neighbors")
  tab.click("Rent to Inés for $54")
  pack(tab, "Inés’s celadon bowl", [(190, 200)])
  pack(tab, "Honey mug", [(385, 55)])
  for button in [
    "Fire 2 pots", "Go ahead and pay", "Open the kiln", "On to week 2", "Let the week pass",
    "On to week 3", "The books",
  ] {
    tab.click(button)
  }

  expect tab.texts(css(".books tbody tr:has(td + td)"))
    == ["2 0 $0 $0 $0 $40 $40", "1 2 $18 −$52 −$150 $0 −$184"]
  expect not tab.overflows_horizontally(css(".books div:has(> table)"))
  tab.click("Neighbors’ pieces")
  expect not tab.overflows_horizontally(css(".books div:has(> table)"))
  expect tab.texts(css(".books tbody tr:has(td + td)")) == [
    "9 Inés 1 $18 $35 compensated −$35",
    "8 Inés 1 $18 $35 compensated −$35",
    "7 Inés 1 $18 $35 returned $18",
  ]
  tab.click("See week 2 again")
  expect tab.is_visible("The kiln stayed cold")
}
