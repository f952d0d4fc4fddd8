import test_tabs { BrowserTab, css, open_tab }
import ../player { pack, pile, shelves }

with test_tabs

// Starts to drag a honey mug that stands at (385, 55).
fn start_drag() -> BrowserTab {
  tab = open_tab("/")
  pack(tab, "Honey mug", [(385, 55)])
  tab.point_at(css("#shelf"), 385.0, 55.0)
  tab.pointer_down()
  tab.point_at(css("#shelf"), 300.0, 200.0)
  expect tab.count(css(".held")) == 1
  tab
}

fn position(tab: BrowserTab) -> Text? { tab.attribute(css(".standing"), "transform") }

test "a pot is dragged from the bench to the shelf, and leaves the hand empty" {
  tab = open_tab("/")
  tab.hover(pile("Cobalt mug"))
  tab.pointer_down()
  tab.point_at(css("#shelf"), 230.0, 150.0)
  tab.pointer_up()
  expect position(tab) == "translate(230 150)" and tab.count(css(".holding")) == 0
}

test "a pot is dragged along its shelf" {
  tab = start_drag()
  tab.pointer_up()
  expect position(tab) == "translate(300 200)" and tab.count(css(".holding")) == 0
}

test "a short drag isn't also taken for a click that picks the pot up again" {
  tab = start_drag()
  tab.point_at(css("#shelf"), 370.0, 70.0)
  tab.pointer_up()
  expect position(tab) == "translate(370 70)" and tab.count(css(".holding")) == 0
}

test "a pot is dragged to another shelf by way of its tab" {
  tab = start_drag()
  tab.point_at(css("#shelf-tab-2"), 20.0, 10.0)
  tab.point_at(css("#shelf"), 100.0, 100.0)
  tab.pointer_up()
  expect shelves(tab) == ["empty", "empty", "1 pot, 10 cm"]
}

test "a pot is dragged back to the bench" {
  tab = start_drag()
  tab.point_at(css("#bench"), 400.0, 80.0)
  tab.pointer_up()
  expect tab.is_visible("Honey mug, 2 on the bench")
}

test "a pot stays where it was if it's dropped on nothing, or after Escape" {
  tab = start_drag()
  if each(true, false) { tab.press("escape") } else { tab.point_at(css("h1"), 5.0, 5.0) }
  tab.pointer_up()
  expect position(tab) == "translate(385 55)" and tab.count(css(".holding")) == 0
}

test "a finger taps a pot into place and drags it, and an interrupted touch moves nothing" {
  tab = open_tab("/")
  tab.tap(pile("Honey mug"))
  tab.finger_down(css("#shelf"), 385.0, 55.0)
  tab.finger_up()
  tab.finger_down(css("#shelf"), 385.0, 55.0)
  tab.finger_move(css("#shelf"), 200.0, 200.0)
  tab.cancel_touch()
  expect position(tab) == "translate(385 55)"

  tab.finger_down(css("#shelf"), 385.0, 55.0)
  tab.finger_move(css("#shelf"), 300.0, 200.0)
  tab.finger_up()
  expect position(tab) == "translate(300 200)"
}
