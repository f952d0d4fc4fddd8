import test_tabs { css, open_tab }
import ./player { pile, shelves }

with test_tabs

test "a pot is packed, moved up a shelf and taken out by keys alone" {
  tab = open_tab("/")
  tab.press_in(pile("Cobalt mug"), "enter")
  for key in ["right", "right", "up", "pagedown", "enter", "escape"] { tab.press(key) }
  expect tab.attribute(css(".standing"), "transform") == "translate(240 140)"

  tab.press_in(css(".standing"), "enter")
  for key in ["pageup", "left", "down", "enter"] { tab.press(key) }
  expect tab.attribute(css(".standing"), "transform") == "translate(230 150)"
  expect shelves(tab) == ["empty", "1 pot, 10 cm", "empty"]

  tab.press_in(css(".standing"), "space")
  tab.press("backspace")
  expect shelves(tab)[1] == "empty"
  tab.press("ctrl+z")
  expect shelves(tab)[1] == "1 pot, 10 cm"
}

test "an arrow key that's held down keeps the pot moving" {
  tab = open_tab("/")
  tab.press_in(pile("Cobalt mug"), "enter")
  tab.key_down("left")
  for _ in 0..3 { tab.key_repeat("left") }
  tab.key_up("left")
  expect tab.attribute(css(".held"), "transform") == "translate(180 150)"
}

test "a pot that's been pushed against a wall comes away at the first press" {
  tab = open_tab("/")
  tab.press_in(pile("Cobalt mug"), "enter")
  for _ in 0..25 { tab.press("left") }
  expect tab.attribute(css(".held"), "transform") == "translate(55 150)"
  tab.press("right")
  expect tab.attribute(css(".held"), "transform") == "translate(65 150)"
}
