// The steps that the page tests share.
import json
import test_tabs { BrowserTab, css, open_blank_tab }
import ./rules/studio { Studio, studio_with_cash }

pub fn open_saved(text: Str) -> BrowserTab {
  tab = open_blank_tab()
  tab.store(:local, "one-full-kiln", text)
  tab.visit("/")
  tab
}

pub fn open_with(saved: Studio) -> BrowserTab { open_saved(json.encode(saved)) }

pub fn open_with_cash(cash: Int) -> BrowserTab { open_with(studio_with_cash(cash)) }

pub fn pile(title: Str) -> Text { css(".pile[aria-label^=\"{title},\"]") }

pub fn go_to(tab: BrowserTab, title: Str) { tab.click(css("[role=tab]", showing: title)) }

pub fn show_shelf(tab: BrowserTab, number: Int) { go_to(tab, "Shelf {number}") }

// Clicks the shelf at a point that's given in millimeters.
pub fn click_shelf(tab: BrowserTab, x: Int, y: Int) {
  tab.point_at(css("#shelf"), F64(x), F64(y))
  tab.pointer_down()
  tab.pointer_up()
}

// Picks from a pile, and sets a pot down at each of the points.
pub fn pack(tab: BrowserTab, title: Str, points: [(Int, Int)]) {
  tab.click(pile(title))
  for (x, y) in points { click_shelf(tab, x, y) }
  if tab.is_visible("Back to the bench") { tab.click("Back to the bench") }
}

pub fn shelves(tab: BrowserTab) -> List<Text> { tab.texts(css(".shelf-tab small")) }

pub fn advice(tab: BrowserTab) -> Text { tab.texts(css("#advice")).join("") }

// Lets a week pass that brings no question, and closes its report.
pub fn let_week_pass(tab: BrowserTab) {
  tab.click("Let the week pass")
  tab.click(css(".reckoning button"))
}

// Takes part of an offer that has several pieces.
pub fn take_pieces(tab: BrowserTab, owner: Str, count: Int) {
  go_to(tab, "Neighbors")
  tab.type("Pieces to take from {owner}", "{count}")
  tab.click(css(".offer button", showing: owner))
}

pub fn saved_game(tab: BrowserTab) -> Studio {
  tab.stored(:local, "one-full-kiln").map(text => json.decode<Studio>(text)) else Studio()
}
