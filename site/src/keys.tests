import test_tabs { css, open_tab }
import ./player { go_to, open_with, pile, shelves }
import ./rules/pots { Form, Pot }
import ./rules/studio { studio_with_cash }

with test_tabs

test "a pot is packed, moved up a shelf and taken out by keys alone" {
  tab = open_tab("/")
  tab.press_in(pile("Cobalt mug"), "enter")
  for key in ["right", "right", "up", "pagedown", "enter", "escape"] { tab.press(key) }
  expect tab.attribute(css(".standing"), "transform") == "translate(240 140)"

  tab.press_in(css(".standing"), "enter")
  for key in ["pageup", "left", "down", "enter"] { tab.press(key) }
  expect tab.attribute(css(".standing"), "transform") == "translate(230 150)"
  expect shelves(tab) == ["empty", "1 pot, 10 cm", "empty"]

  tab.press_in(css(".standing"), "space")
  tab.press("backspace")
  expect shelves(tab)[1] == "empty"
  tab.press("ctrl+z")
  expect shelves(tab)[1] == "1 pot, 10 cm"
}

test "an arrow key that's held down keeps the pot moving" {
  tab = open_tab("/")
  tab.press_in(pile("Cobalt mug"), "enter")
  tab.key_down("left")
  for _ in 0..3 { tab.key_repeat("left") }
  tab.key_up("left")
  expect tab.attribute(css(".held"), "transform") == "translate(180 150)"
}

test "a pot that's been pushed against a wall comes away at the first press" {
  tab = open_tab("/")
  tab.press_in(pile("Cobalt mug"), "enter")
  for _ in 0..25 { tab.press("left") }
  expect tab.attribute(css(".held"), "transform") == "translate(55 150)"
  tab.press("right")
  expect tab.attribute(css(".held"), "transform") == "translate(65 150)"
}

test "Page Up on the top shelf doesn't jump to a shelf that's bought later" {
  tab = open_with(studio_with_cash(220))
  tab.press_in(pile("Cobalt mug"), "enter")
  for _ in 0..3 { tab.press("pageup") }
  go_to(tab, "Upgrades")
  tab.click("Buy for $220")
  expect tab.name_of(css("#shelf")) == "Shelf 3 from above"
}

// From where a pot starts, a `long_run` of presses is more than there's room for.
table Key  | across: Int | along: Int | climb: Int | long_run: Int {
  left     | -10         | 0          | 0          | 18
  right    | 10          | 0          | 0          | 18
  up       | 0           | -10        | 0          | 11
  down     | 0           | 10         | 0          | 11
  pageup   | 0           | 0          | 1          | 3
  pagedown | 0           | 0          | -1         | 3
}

test "in an empty kiln, each key moves any pot one step, as far as there's room" {
  set_time_limit(120s)
  (form, pushed) = (each(Form.all), each(Key.all))
  var studio = studio_with_cash(220), x = 220, y = 150, shelf = 1
  studio.throw(Pot { form, glaze: :cobalt })
  tab = open_with(studio)
  tab.press_in(pile("Cobalt {form.name}"), "enter")
  for key in List.filled(pushed.long_run, pushed) + [Key.left, :right, :up, :down] {
    tab.press(key.name)
    x = (x + key.across).clamp(form.radius, 440 - form.radius)
    y = (y + key.along).clamp(form.radius, 300 - form.radius)
    shelf = (shelf + key.climb).clamp(1, 3)
    expect tab.attribute(css(".held"), "transform") == "translate({x} {y})"
  }

  // A press that had nowhere to go isn't saved up until there's room for it.
  go_to(tab, "Upgrades")
  tab.click("Buy for $220")
  expect tab.name_of(css("#shelf")) == "Shelf {shelf} from above"
}
