import test_tabs { BrowserTab, css, open_tab }
import ./player {
  advice, cash, go_to, open_with, open_with_cash, pack, pile, save_unheard, shelves, show_shelf,
  stored_save,
}
import ./rules/kiln { Spot }
import ./rules/saves { history_in }
import ./rules/studio { studio_with_cash }

with test_tabs

test "moves are undone and redone one at a time" {
  tab = open_tab("/")
  tab.click("Buy 10 kg, $10")
  pack(tab, "Honey mug", [(385, 55)])
  tab.click("Undo")
  expect shelves(tab)[0] == "empty" and cash(tab) == "$110"
  tab.click("Undo")
  expect cash(tab) == "$120" and tab.is_disabled("Undo")
  for _ in 0..2 { tab.click("Redo") }
  expect shelves(tab)[0] == "1 pot, 10 cm" and tab.is_disabled("Redo")
}

// Throwing for the hill kiln and packing it by hand can take this many moves.
test "Undo goes back to the start of even a long week" {
  set_time_limit(120s)
  tab = open_with_cash(2500)
  for _ in 0..250 { tab.click("Buy 10 kg, $10") }
  expect cash(tab) == "$0"
  while tab.is_enabled("Undo") { tab.click("Undo") }
  expect cash(tab) == "$2,500"
}

test "a week that has ended can't be undone" {
  tab = open_tab("/")
  tab.click("Buy 10 kg, $10")
  tab.click("Let the week pass")
  tab.click("On to week 2")
  expect tab.is_disabled("Undo")
}

fn end_week_elsewhere(tab: BrowserTab) {
  var elsewhere = Studio()
  elsewhere.end_week(1)
  save_unheard(tab, elsewhere)
}

test "nor can a week that another tab ended while this one was asleep" {
  tab = open_tab("/")
  tab.click("Buy 10 kg, $10")
  end_week_elsewhere(tab)
  tab.click("Undo")
  expect tab.texts(css("#week, #cash")) == ["2", "$160"]
}

test "a tab that wakes and makes a move can undo only that move" {
  tab = open_tab("/")
  end_week_elsewhere(tab)
  tab.click("Buy 10 kg, $10")
  expect tab.texts(css("#week, #cash")) == ["2", "$150"]
  tab.click("Undo")
  expect tab.texts(css("#week, #cash")) == ["2", "$160"] and tab.is_disabled("Undo")
}

test "a tab that wakes doesn't end a week that its player hasn't seen" {
  tab = open_tab("/")
  end_week_elsewhere(tab)
  tab.click("Let the week pass")
  tab.reload()
  expect tab.texts(css("#week, #cash")) == ["2", "$160"]
}

// In week 2 she offers four bowls at $16, and not the three at $18 that this tab still shows.
test "nor does it take an offer that its player hasn't seen" {
  tab = open_tab("/")
  go_to(tab, "Neighbors")
  end_week_elsewhere(tab)
  tab.click("Rent to Inés for $54")
  expect tab.texts(css(".promise h3")) == []
  tab.click("Rent to Inés for $64")
  expect tab.texts(css(".promise h3")) == ["Inés: 4 celadon bowls"]
}

// Another tab has undone the throw, and the bowl's id has gone to Wren's vase.
test "nor pack another pot in place of the one in its hand" {
  tab = open_tab("/")
  tab.click("Throw one cobalt bowl")
  tab.press_in(pile("Cobalt bowl"), "enter")
  var elsewhere = Studio()
  elsewhere.accept(:wren, 1)
  save_unheard(tab, elsewhere)
  tab.press("enter")
  expect shelves(tab)[0] == "empty" and advice(tab).starts_with("Wren’s oxblood vase")
}

test "its apprentice waits to be asked again, and doesn't blame the kiln" {
  tab = open_with_cash(300)
  go_to(tab, "Upgrades")
  tab.click("Hire for $300")
  var elsewhere = studio_with_cash(300)
  elsewhere.upgrade(:crew(:apprentice))
  elsewhere.end_week(1)
  save_unheard(tab, elsewhere)
  tab.click("Apprentice, pack these")
  expect tab.is_visible("Let the week pass") and tab.count(css(".toast")) == 0
  tab.click("Apprentice, pack these")
  expect tab.is_visible("Fire 6 pots")
}

test "its upgrade counts the harm to pots that another tab packed" {
  tab = open_with_cash(280)
  go_to(tab, "Upgrades")
  var elsewhere = studio_with_cash(280)
  elsewhere.place(1, Spot { shelf: 0, x: 385, y: 55 })
  save_unheard(tab, elsewhere)
  tab.click("Buy for $280")
  expect tab.has_text(css(".toast"), "made 1 packed pot less safe")
}

test "and the button in its message doesn't take back another tab's later move instead" {
  var elsewhere = studio_with_cash(290)
  elsewhere.place(1, Spot { shelf: 0, x: 385, y: 55 })
  tab = open_with(elsewhere)
  go_to(tab, "Upgrades")
  tab.click("Buy for $280")
  var later = history_in(stored_save(tab) else "") else panic("It's unread.")
  expect later.play(copy later.studio, :buy_clay)
  save_unheard(tab, Save.whole(later))
  tab.click("Take it back")
  expect cash(tab) == "$0"
}

fn open_with_a_move_to_redo() -> BrowserTab {
  tab = open_tab("/")
  for button in ["Buy 10 kg, $10", "Undo"] { tab.click(button) }
  expect not tab.is_disabled("Redo")
  tab
}

test "Redo doesn't bring back a week that has ended" {
  tab = open_with_a_move_to_redo()
  for button in ["Let the week pass", "On to week 2"] { tab.click(button) }
  expect tab.is_disabled("Redo")
  tab.press_in("The books", "control+shift+z")
  expect tab.texts(css("#week, #cash")) == ["2", "$160"]
}

test "nor one that another tab has ended" {
  tab = open_with_a_move_to_redo()
  open_tab("/").click("Let the week pass")
  expect tab.texts(css("#week, #cash")) == ["2", "$160"] and tab.is_disabled("Redo")
}

test "nor one that another tab ended while this one was asleep" {
  tab = open_with_a_move_to_redo()
  end_week_elsewhere(tab)
  tab.click("Redo")
  expect tab.texts(css("#week, #cash")) == ["2", "$160"] and tab.is_disabled("Redo")
  tab.reload()
  expect tab.texts(css("#week, #cash")) == ["2", "$160"]
}

test "a week stays ended even if the browser couldn't save that" {
  tab = open_with_a_move_to_redo()
  tab.set_storage_full(true)
  for button in ["Let the week pass", "On to week 2", "Buy 10 kg, $10", "Undo"] {
    tab.click(button)
  }

  expect tab.texts(css("#week, #cash")) == ["2", "$160"] and tab.is_disabled("Undo")
  tab.press_in("The books", "control+shift+z")
  expect tab.texts(css("#week, #cash")) == ["2", "$150"]
}

test "undoing new shelves leaves a shelf in view that still exists" {
  tab = open_with_cash(220)
  go_to(tab, "Upgrades")
  tab.click("Buy for $220")
  show_shelf(tab, 4)
  tab.click("Undo")
  expect tab.name_of(css("#shelf")) == "Shelf 3 from above"
}

test "the game goes on when the browser can't save it" {
  tab = open_tab("/")
  tab.click("Buy 10 kg, $10")
  tab.set_storage_full(true)
  for _ in 0..2 { tab.click("Throw one cobalt bowl") }
  expect tab.is_visible("Cobalt bowl, 2 on the bench")
}
