// Two pots trade places, played on the page.
import json
import test_tabs { BrowserTab, css, open_tab }
import ./player {
  advice, cash, click_shelf, go_to, open_phone, open_with, pack, pile, save_unheard, saved_game,
  shelves, show_shelf, stored_save, take_pieces,
}
import ./rules/kiln { Spot }
import ./rules/pots { Form, Pot }
import ./rules/studio { Studio, hill_kiln_with }

with test_tabs

// Each pot on the shelf that's showing, with its label and its center.
fn standing(tab: BrowserTab) -> List<Text> {
  List
    .filled_by(tab.count(css(".standing")), index => {
      pot = css(":nth-child({index + 1} of .standing)")
      "{tab.name_of(pot)} {(tab.attribute(pot, "transform") else "").replace("translate", "")}"
    })
    .sorted()
}

fn is_choosing(tab: BrowserTab) -> Bool {
  advice(tab).ends_with("Choose a packed pot to swap it with, on any shelf.")
}

fn is_hand_empty(tab: BrowserTab) -> Bool { not tab.is_visible("Back to the bench") }

fn pick_up_to_swap(tab: BrowserTab, x: Int, y: Int) {
  click_shelf(tab, x, y)
  tab.click("Swap")
}

const two_seconds: List<Text> = [
  "Cobalt mug at 1195°, too cool: a second (385 55)",
  "Honey mug at 1227°, too hot: a second (205 195)",
]

const two_prizes: List<Text> = [
  "Cobalt mug at 1227°: prize (205 195)",
  "Honey mug at 1195°: prize (385 55)",
]

fn pack_two_seconds(tab: BrowserTab) {
  pack(tab, "Honey mug", [(205, 195)])
  pack(tab, "Cobalt mug", [(385, 55)])
  expect standing(tab) == two_seconds
}

// The honey mug is in hand, and Swap has been pressed.
fn open_choosing() -> BrowserTab {
  tab = open_tab("/")
  pack_two_seconds(tab)
  pick_up_to_swap(tab, 205, 195)
  expect is_choosing(tab) and tab.attribute("Swap", "aria-pressed") == "true"
  tab
}

test "a swap makes two seconds into prizes, is one step of Undo, and is saved" {
  tab = open_choosing()
  click_shelf(tab, 385, 55)
  expect standing(tab) == two_prizes and is_hand_empty(tab)
  expect tab.texts(css(".tally li, #cash")) == ["$120", "2 prize"]
  tab.click("Undo")
  expect standing(tab) == two_seconds
  tab.click("Redo")
  expect standing(tab) == two_prizes
  tab.reload()
  for button in ["Fire 2 pots", "Open the kiln"] { tab.click(button) }
  expect tab.texts(css(".rack strong")) == ["$30", "$18"]
  tab.click("On to week 2")
  expect cash(tab) == "$18"
}

test "by keys alone, a swap wins a neighbor's trust, and doesn't ask before it makes a second" {
  tab = open_tab("/")
  take_pieces(tab, "Tomo", 1)
  pack(tab, "Tomo’s tenmoku mug", [(55, 245)])
  pack(tab, "Celadon mug", [(190, 55)])
  tab.press_in(css(".standing", showing: "Tomo"), "enter")
  to_swap: List<Text> = each(["s"], ["tab", "tab", "tab", "enter"])
  for key in to_swap + ["tab", "tab", "enter"] { tab.press(key) }
  expect standing(tab) == [
    "Celadon mug at 1278°, too hot: a second (55 245)",
    "Tomo’s tenmoku mug at 1268°: prize (190 55)",
  ]
  expect is_hand_empty(tab) and tab.is_focused(css("#shelf"))
  for button in ["Fire 2 pots", "Open the kiln"] { tab.click(button) }
  expect tab.texts(css(".rack strong")) == ["$7", "$16"]
  expect tab.texts(css(".trust-changes strong")) == ["Tomo 5 → 7"]
  tab.click("On to week 2")
  expect cash(tab) == "−$7"
}

test "while choosing, the keys change shelves, and set nothing down until S is pressed again" {
  tab = open_tab("/")
  tab.press_in(pile("Honey mug"), "enter")
  tab.press("s")
  expect not is_choosing(tab)
  for key in ["enter", "s", "pageup", "right", "enter"] { tab.press(key) }
  expect is_choosing(tab) and shelves(tab) == ["1 pot, 10 cm", "empty", "empty"]
  for key in ["s", "enter"] { tab.press(key) }
  expect tab.attribute(css(".standing"), "transform") == "translate(220 150)"

  // Page Down works from a pot too, and the focus comes back to the shelf when that pot goes.
  tab.press_in(pile("Cobalt mug"), "enter")
  for key in ["s", "tab", "pagedown", "tab", "space"] { tab.press(key) }
  expect standing(tab)[0].starts_with("Cobalt mug") and is_hand_empty(tab)
  expect shelves(tab) == ["1 pot, 10 cm", "1 pot, 10 cm", "empty"]
}

test "a pot from the bench sends the other there, and the next of its pile isn't picked up" {
  tab = open_tab("/")
  take_pieces(tab, "Inés", 1)
  pack(tab, "Inés’s celadon bowl", [(220, 75)])
  for button in [pile("Celadon mug"), "Swap"] { tab.click(button) }
  click_shelf(tab, 220, 75)
  expect standing(tab) == ["Celadon mug at 1251°: prize (220 75)"] and is_hand_empty(tab)
  expect tab.is_visible("Inés’s celadon bowl, 1 on the bench")
  expect tab.is_visible("Celadon mug, 1 on the bench")
  expect tab.has_text(css(".promise"), "0 of 1 in the kiln")
  tab.click("Fire 1 pot")
  expect tab.texts(css(".owed dd")) == ["$35"]
}

test "pots on different shelves trade places, and the rest stay where they are" {
  tab = open_tab("/")
  go_to(tab, "Neighbors")
  tab.click("Rent to Wren for $85")
  pack(tab, "Celadon mug", [(220, 75), (65, 170)])
  show_shelf(tab, 2)
  pack(tab, "Wren’s oxblood vase", [(65, 170)])
  expect tab.texts(css(".standing text")) == ["Fine?", "1278°", "Wren"]
  pick_up_to_swap(tab, 65, 170)
  show_shelf(tab, 1)
  expect is_choosing(tab)
  click_shelf(tab, 65, 170)
  expect standing(tab)
    == ["Celadon mug at 1251°: prize (220 75)", "Wren’s oxblood vase at 1292°: prize (65 170)"]
  show_shelf(tab, 2)
  expect tab.texts(css(".standing .heat")) == ["1263°"]
  expect tab.attribute(css(".standing"), "transform") == "translate(65 170)"
  tab.click("Fire 3 pots")
  expect tab.is_visible("Open the kiln")
}

test "the ends of a row of touching mugs trade places" {
  tab = open_tab("/")
  pack(tab, "Honey mug", [(165, 245), (275, 245)])
  pack(tab, "Cobalt mug", [(385, 245)])
  pick_up_to_swap(tab, 165, 245)
  click_shelf(tab, 385, 245)
  expect standing(tab) == [
    "Cobalt mug at 1244°: prize (165 245)",
    "Honey mug at 1166°: prize (385 245)",
    "Honey mug at 1182°: prize (275 245)",
  ]
}

test "bare shelf does nothing, Swap again goes back to packing, and Escape lets go" {
  tab = open_tab("/")
  tab.click(pile("Honey mug"))
  expect tab.is_disabled("Swap")
  click_shelf(tab, 385, 55)
  for button in [pile("Cobalt mug"), "Swap"] { tab.click(button) }
  click_shelf(tab, 205, 195)
  expect standing(tab) == [two_prizes[1]] and is_choosing(tab) and tab.count(css(".held")) == 0
  tab.click("Swap")
  click_shelf(tab, 205, 195)
  expect standing(tab) == two_prizes

  tab.click("Swap")
  expect advice(tab).starts_with("Cobalt mug") and is_choosing(tab)
  tab.press("escape")
  click_shelf(tab, 385, 55)
  expect advice(tab).starts_with("Honey mug") and not is_choosing(tab)
  expect standing(tab) == two_prizes
}

test "the held pot can't be swapped with itself" {
  tab = open_choosing()
  click_shelf(tab, 205, 195)
  expect standing(tab) == two_seconds and is_choosing(tab)
  tab.click("Back to the bench")
  click_shelf(tab, 385, 55)
  expect tab.is_disabled("Swap")
}

test "letting go in any way ends the choosing, so the next pot isn't swapped" {
  tab = open_tab("/")
  pack_two_seconds(tab)
  tab.click("Buy 10 kg, $10")
  for button in [pile("Celadon mug"), "Swap"] { tab.click(button) }
  tab.click(each("Back to the bench", "Undo", pile("Celadon mug"), pile("Honey mug")))
  expect not is_choosing(tab)
  click_shelf(tab, 385, 55)
  expect two_seconds.all(pot => standing(tab).has(pot)) and not is_choosing(tab)
}

test "emptying the kiln, here or in another tab, ends the choosing, and the pot can be set down" {
  tab = open_choosing()
  if each(false, true) { open_tab("/").click("Unpack all") } else { tab.click("Unpack all") }
  expect tab.is_disabled("Swap") and not is_choosing(tab)
  click_shelf(tab, 385, 55)
  expect standing(tab) == [two_prizes[1]] and not is_choosing(tab)
}

test "a swap that wouldn't fit moves nothing and says why, and another pot can be chosen" {
  var studio = Studio()
  for form in [Form.bowl, :vase, :vase] { studio.throw(Pot { form, glaze: :cobalt }) }
  tab = open_with(studio)
  pack(tab, "Honey mug", [(55, 55), (220, 200)])
  pack(tab, "Celadon mug", [(330, 200), (90, 200)])
  show_shelf(tab, 2)
  pack(tab, "Cobalt vase", [(100, 100), (300, 100)])
  (title, x, y, reason) = each(
    ("Cobalt bowl", 55, 55, "a pot would hang over the edge"),
    ("Cobalt bowl", 220, 200, "two pots would overlap"),
    ("Cobalt vase", 90, 200, "the stack would hit the roof"),
  )
  if title == "Cobalt vase" { click_shelf(tab, 100, 100) } else { tab.click(pile(title)) }
  tab.click("Swap")
  show_shelf(tab, 1)
  saved = stored_save(tab)
  click_shelf(tab, x, y)
  expect advice(tab) == "{title}, best at 1230°. Can’t swap: {reason}. Choose another."
  expect tab.attribute(css(".misfit"), "transform") == "translate({x} {y})"
  expect stored_save(tab) == saved

  show_shelf(tab, 2)
  click_shelf(tab, 300, 100)
  expect is_hand_empty(tab) and stored_save(tab) != saved
}

test "in a crowded hill kiln, a swap between the lowest and highest pots moves no other" {
  set_time_limit(120s)
  before = hill_kiln_with(80)
  by_shelf = before.kiln.load.into_list().sorted_by(((_, placed)) => placed.spot.shelf)
  ((low_id, low), (high_id, high)) = (by_shelf[0], by_shelf[79])
  tab = open_with(before)
  pick_up_to_swap(tab, low.spot.x, low.spot.y)
  show_shelf(tab, high.spot.shelf + 1)
  click_shelf(tab, high.spot.x, high.spot.y)
  var expected = copy before.kiln.load
  expected[low_id] = high
  expected[high_id] = low
  expect saved_game(tab).kiln.load == expected
}

test "a click that slips still swaps, and doesn't drag the pot" {
  tab = open_choosing()
  tab.point_at(css("#shelf"), 385.0, 55.0)
  tab.pointer_down()
  tab.point_at(css("#shelf"), 365.0, 70.0)
  tab.pointer_up()
  expect standing(tab) == two_prizes and is_hand_empty(tab)
}

test "pots are swapped by touch" {
  tab = open_phone()
  pack_two_seconds(tab)
  for target in [css(".standing", showing: "1227°"), "Swap", css(".standing", showing: "1195°")] {
    tab.tap(target)
  }

  expect standing(tab) == two_prizes and is_hand_empty(tab)
}

test "a tab that wakes doesn't swap pots that another tab has moved" {
  tab = open_choosing()
  var elsewhere = Studio()
  for id in [1, 3] { elsewhere.place(id, Spot { shelf: 0, x: 100 * id, y: 200 }) }
  save_unheard(tab, elsewhere)
  click_shelf(tab, 385, 55)
  expect stored_save(tab) == json.encode(elsewhere) and is_choosing(tab)
}
