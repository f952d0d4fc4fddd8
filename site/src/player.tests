// What the page tests share: opening a game, playing it, reading it back, and its storage.
import json
import test_tabs { BrowserTab, css, open_blank_tab }
import ./rules/kiln { Spot }
import ./rules/ledger { Terms }
import ./rules/pots { Pot }
import ./rules/saves { studio_in }
import ./rules/studio { Studio, studio_with_cash, with_offers, with_trust }
import ./rules/week { Offer }

pub fn open_saved(text: Str) -> BrowserTab {
  tab = open_blank_tab()
  store_save(tab, text)
  tab.visit("/")
  tab
}

pub fn open_with(saved: Studio) -> BrowserTab { open_saved(json.encode(saved)) }

pub fn open_with_cash(cash: Int) -> BrowserTab { open_with(studio_with_cash(cash)) }

pub fn open_phone(saved: Studio? = none, width: Int = 320, height: Int = 568) -> BrowserTab {
  tab = open_blank_tab()
  tab.add_touch_screen()
  tab.resize(width, height)
  if saved is some(studio) { store_save(tab, json.encode(studio)) }
  tab.visit("/")
  tab
}

// In week 2, Tomo is at 8, and offers two mugs that are due in week 4.
pub fn open_with_loyal_tomo() -> BrowserTab {
  var studio = with_trust(Studio(), [5, 9, 5, 5, 5, 5])
  studio.end_week(1)
  terms = Terms { owner: :tomo, fee: 20, compensation: 30, due: 4 }
  offer = Offer { pot: Pot { form: :mug, glaze: :tenmoku }, count: 2, terms }
  tab = open_with(with_offers(studio, [offer]))
  go_to(tab, "Neighbors")
  tab
}

// Wren's vase is in hand from shelf 1, and Swap has been pressed. Shelf 2 is showing, and has a mug
// for each id, x and y.
pub fn open_choosing_for_wrens_vase(mugs: [(Int, Int, Int)]) -> BrowserTab {
  var studio = Studio()
  studio.accept(:wren, 1)
  studio.place(7, Spot { shelf: 0, x: 65, y: 170 })
  for (id, x, y) in mugs { studio.place(id, Spot { shelf: 1, x, y }) }
  tab = open_with(studio)
  tab.press_in(css(".standing"), "enter")
  for key in ["s", "pageup"] { tab.press(key) }
  tab
}

pub fn pile(title: Str) -> Text { css(".pile[aria-label^=\"{title},\"]") }

pub fn go_to(tab: BrowserTab, title: Str) { tab.click(css("[role=tab]", showing: title)) }

pub fn show_shelf(tab: BrowserTab, number: Int) { go_to(tab, "Shelf {number}") }

// Clicks the shelf at a point that's given in millimeters.
pub fn click_shelf(tab: BrowserTab, x: Int, y: Int) {
  tab.point_at(css("#shelf"), F64(x), F64(y))
  tab.pointer_down()
  tab.pointer_up()
}

// Picks from a pile, and sets a pot down at each of the points.
pub fn pack(tab: BrowserTab, title: Str, points: [(Int, Int)]) {
  tab.click(pile(title))
  for (x, y) in points { click_shelf(tab, x, y) }
  if tab.is_visible("Back to the bench") { tab.click("Back to the bench") }
}

// Lets a week pass that brings no question, and closes its report.
pub fn let_week_pass(tab: BrowserTab) {
  tab.click("Let the week pass")
  tab.click(css(".reckoning button"))
}

// Takes part of an offer that has several pieces.
pub fn take_pieces(tab: BrowserTab, owner: Str, count: Int) {
  go_to(tab, "Neighbors")
  tab.type("Pieces to take from {owner}", "{count}")
  tab.click(css(".offer button", showing: owner))
}

pub fn start_new_game(tab: BrowserTab) {
  for button in ["How to play", "New game", "Start again"] { tab.click(button) }
}

pub fn cash(tab: BrowserTab) -> Text { tab.texts(css("#cash")).join("") }

pub fn shelves(tab: BrowserTab) -> List<Text> { tab.texts(css(".shelf-tab small")) }

pub fn advice(tab: BrowserTab) -> Text { tab.texts(css("#advice")).join("") }

pub fn trust_rows(tab: BrowserTab) -> List<Text> { tab.texts(css("#trust li")) }

// This is spelled out apart from the page's, since changing that would lose everyone's game.
pub const storage_key = "one-full-kiln"

pub fn stored_save(tab: BrowserTab) -> Text? { tab.stored(:local, storage_key) }

pub fn store_save(tab: BrowserTab, text: Str) { tab.store(:local, storage_key, text) }

// Saves a Studio or a Save as another tab would, without this one hearing of it.
pub fn save_unheard<T: json.Json>(tab: BrowserTab, elsewhere: T) {
  tab.store(:local, storage_key, json.encode(elsewhere), is_heard: false)
}

// Has another tab end week 1 of a new game while this one is asleep.
pub fn end_week_elsewhere(tab: BrowserTab) {
  var elsewhere = Studio()
  elsewhere.end_week(1)
  save_unheard(tab, elsewhere)
}

pub fn saved_game(tab: BrowserTab) -> Studio {
  text = stored_save(tab) else return Studio()
  studio_in(text) else panic("The page wouldn't load what it has saved.")
}
