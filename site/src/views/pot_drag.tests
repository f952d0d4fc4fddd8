import test_tabs { BrowserTab, css, open_tab, wait }
import ../player { go_to, open_phone, pack, pile, saved_game, shelves }

with test_tabs

// Starts to drag a honey mug that stands at (385, 55).
fn start_drag() -> BrowserTab {
  tab = open_tab("/")
  pack(tab, "Honey mug", [(385, 55)])
  tab.point_at(css("#shelf"), 385.0, 55.0)
  tab.pointer_down()
  tab.point_at(css("#shelf"), 300.0, 200.0)
  expect tab.count(css(".held")) == 1
  tab
}

fn position(tab: BrowserTab) -> Text? { tab.attribute(css(".standing"), "transform") }

test "a pot is dragged from the bench to the shelf, and leaves the hand empty" {
  tab = open_tab("/")
  tab.hover(pile("Cobalt mug"))
  tab.pointer_down()
  tab.point_at(css("#shelf"), 230.0, 150.0)
  tab.pointer_up()
  expect position(tab) == "translate(230 150)" and tab.count(css(".holding")) == 0
}

test "a pot is dragged along its shelf" {
  tab = start_drag()
  tab.pointer_up()
  expect position(tab) == "translate(300 200)" and tab.count(css(".holding")) == 0
}

test "a short drag isn't also taken for a click that picks the pot up again" {
  tab = start_drag()
  tab.point_at(css("#shelf"), 370.0, 70.0)
  tab.pointer_up()
  expect position(tab) == "translate(370 70)" and tab.count(css(".holding")) == 0
}

test "a pot is dragged to another shelf by way of its tab" {
  tab = start_drag()
  tab.point_at(css("#shelf-tab-2"), 20.0, 10.0)
  tab.point_at(css("#shelf"), 100.0, 100.0)
  tab.pointer_up()
  expect shelves(tab) == ["empty", "empty", "1 pot, 10 cm"]
}

test "a pot is dragged back to the bench" {
  tab = start_drag()
  tab.point_at(css("#bench"), 400.0, 80.0)
  tab.pointer_up()
  expect tab.is_visible("Honey mug, 2 on the bench")
}

test "a pot stays where it was if it's dropped on nothing, or after Escape" {
  tab = start_drag()
  if each(true, false) { tab.press("escape") } else { tab.point_at(css("h1"), 5.0, 5.0) }
  tab.pointer_up()
  expect position(tab) == "translate(385 55)" and tab.count(css(".holding")) == 0
}

test "a finger taps a pot into place and drags it, and an interrupted touch moves nothing" {
  tab = open_tab("/")
  tab.tap(pile("Honey mug"))
  tab.finger_down(css("#shelf"), 385.0, 55.0)
  tab.finger_up()
  tab.finger_down(css("#shelf"), 385.0, 55.0)
  wait(1s)
  tab.finger_move(css("#shelf"), 200.0, 200.0)
  tab.cancel_touch()
  expect position(tab) == "translate(385 55)"

  tab.finger_down(css("#shelf"), 385.0, 55.0)
  wait(1s)
  tab.finger_move(css("#shelf"), 300.0, 200.0)
  tab.finger_up()
  expect position(tab) == "translate(300 200)"
}

const shelf = css("#shelf")
const vase_as_packed = "Wren’s oxblood vase at 1292°: prize"

fn open_phone_with_vase() -> BrowserTab {
  tab = open_phone(width: 390, height: 700)
  go_to(tab, "Neighbors")
  tab.click("Rent to Wren for $85")
  pack(tab, "Wren’s oxblood vase", [(65, 170)])
  tab.reload()
  expect tab.is_visible(vase_as_packed)
  tab
}

test "a pinch that starts on a packed pot zooms, and leaves the pot where it is" {
  tab = open_phone_with_vase()
  width = tab.bounding_box(shelf).width
  tab.finger_down(shelf, 65.0, 170.0)
  tab.finger_down(shelf, 65.0, 290.0, finger: 2)
  tab.finger_move(shelf, 65.0, 75.0)
  tab.finger_move(shelf, 65.0, 385.0, finger: 2)
  expect tab.bounding_box(shelf).width > 1.5 * width
  for finger in [1, 2] { tab.finger_up(finger: finger) }
  expect position(tab) == "translate(65 170)" and tab.is_visible(vase_as_packed)
}

test "a swipe that starts on a packed pot scrolls the page" {
  tab = open_phone_with_vase()
  top = tab.bounding_box(shelf).y
  tab.finger_down(shelf, 65.0, 170.0)
  tab.finger_move(shelf, 65.0, 75.0)
  tab.finger_up()
  expect position(tab) == "translate(65 170)" and tab.bounding_box(shelf).y < top - 20.0
}

test "a finger that has rested on a packed pot drags it, unless a second finger touches" {
  tab = open_phone_with_vase()
  tab.finger_down(shelf, 65.0, 170.0)
  wait(1s)
  expect tab.count(css(".held")) == 1
  tab.finger_move(shelf, 65.0, 75.0)
  is_interrupted = each(true, false)
  if is_interrupted {
    tab.finger_down(shelf, 300.0, 200.0, finger: 2)
    tab.finger_up(finger: 2)
  }

  tab.finger_up()
  expect tab.count(css(".holding")) == 0
  expect (position(tab), tab.name_of(css(".standing")))
    == if is_interrupted {
      ("translate(65 170)", vase_as_packed)
    } else {
      ("translate(65 75)", "Wren’s oxblood vase at 1310°, too hot: a second")
    }
}

test "a finger that rests off the pot's center and lets go doesn't move it" {
  tab = open_phone_with_vase()
  tab.finger_down(shelf, 90.0, 200.0)
  wait(1s)
  tab.finger_up()
  expect position(tab) == "translate(65 170)"
}

test "a swipe that starts slowly isn't taken for a rest" {
  tab = open_phone_with_vase()
  tab.finger_down(shelf, 65.0, 170.0)
  tab.finger_move(shelf, 65.0, 157.0)
  wait(1s)
  tab.finger_move(shelf, 65.0, 75.0)
  tab.finger_up()
  expect position(tab) == "translate(65 170)"
}

type Gesture =
  | swipe
  | pinch
  | pinch_after_both_rest
  | pinch_begun_elsewhere
  | drag_and_second_finger

// One finger starts at this point of the target, and any other on bare shelf.
fn try_gesture(tab: BrowserTab, gesture: Gesture, target: Str, x: F64, y: F64) {
  if gesture == :pinch_begun_elsewhere { tab.finger_down(shelf, 400.0, 280.0, finger: 2) }
  tab.finger_down(target, x, y)
  before = tab.bounding_box(shelf)
  if gesture == :swipe {
    tab.finger_move(target, x, y - 60.0)
    tab.finger_up()
    expect tab.bounding_box(shelf).y < before.y
  } else if gesture == :drag_and_second_finger {
    wait(1s)
    tab.finger_move(shelf, 300.0, 80.0)
    tab.finger_down(css("#advice"), 20.0, 20.0, finger: 2)
    for finger in [1, 2] { tab.finger_up(finger: finger) }
  } else {
    if gesture != :pinch_begun_elsewhere { tab.finger_down(shelf, 400.0, 280.0, finger: 2) }
    if gesture != :pinch { wait(1s) }
    tab.finger_move(target, x - 30.0, y)
    tab.finger_move(shelf, 475.0, 280.0, finger: 2)
    expect tab.bounding_box(shelf).width > before.width
    for finger in [1, 2] { tab.finger_up(finger: finger) }
  }
}

test "wherever it starts and whatever's in hand, a swipe scrolls, a pinch zooms, and no pot moves" {
  set_time_limit(120s)
  tab = open_phone_with_vase()
  to_hold: List<Text> = each([], [pile("Honey mug")], [pile("Honey mug"), "Swap"])
  (target, x, y) =
    each((shelf, 65.0, 170.0), (shelf, 250.0, 200.0), (pile("Celadon mug"), 40.0, 40.0))
  before = saved_game(tab)
  for button in to_hold { tab.click(button) }
  for gesture in Gesture.all {
    try_gesture(tab, gesture, target, x, y)
    expect (gesture, saved_game(tab).kiln) == (gesture, before.kiln)
  }
}
