// Saving, and two tabs that share one game. Undo has its own tests, in undo.tests.
import json
import test_tabs { css, open_tab }
import ./player {
  advice, cash, end_week_elsewhere, go_to, open_saved, open_with, open_with_cash, pack, pile,
  save_unheard, shelves, storage_key, store_save, stored_save,
}
import ./rules/kiln { Spot }
import ./rules/saves { history_in }
import ./rules/studio { studio_with_cash }

with test_tabs

test "a saved game whose pots overlap is refused, and the page says so" {
  tab = open_tab("/")
  pack(tab, "Honey mug", [(385, 55), (385, 245)])
  expect tab.count(css(".alert")) == 0
  saved = stored_save(tab) else panic("The game wasn't saved.")
  store_save(tab, saved.replace(`"y":245`, `"y":100`))
  tab.reload()
  expect tab.texts(css(".alert")) == ["Your saved game couldn’t be read, so this is a new one."]
}

test "a saved game that no play could give is refused, and the new one in its place can be played" {
  (before, after) = each(
    (`"clay":10`, `"clay":-5`),
    (`"hours_used":0`, `"hours_used":99`),
    (`"fee":18`, `"fee":-18`),
    (`"count":3`, `"count":0`),
    (`"owner":"tomo"`, `"owner":"ines"`),
    (`"own_money":120`, `"own_money":9223372036854775807`),
  )
  damaged = json.encode(Studio()).replace(before, after)
  tab = open_saved(damaged)
  expect tab.texts(css(".alert")) == ["Your saved game couldn’t be read, so this is a new one."]
  for button in ["Let the week pass", "On to week 2"] { tab.click(button) }
  expect tab.texts(css("#week, #cash")) == ["2", "$160"] and tab.count(css(".alert")) == 0
  expect tab.stored(:local, "{storage_key}.unread") == damaged
}

test "the game goes on when the browser can't save it" {
  tab = open_tab("/")
  tab.click("Buy 10 kg, $10")
  tab.set_storage_full(true)
  for _ in 0..2 { tab.click("Throw one cobalt bowl") }
  expect tab.is_visible("Cobalt bowl, 2 on the bench")
}

test "two tabs share one purse and one bench" {
  (first, second) = (open_tab("/"), open_tab("/"))
  for tab in [first, second] {
    tab.click("Buy 10 kg, $10")
    tab.click("Throw one cobalt bowl")
  }

  expect cash(first) == "$100" and first.is_visible("Cobalt bowl, 2 on the bench")
}

test "a tab that wakes doesn't end a week that its player hasn't seen" {
  tab = open_tab("/")
  end_week_elsewhere(tab)
  tab.click("Let the week pass")
  tab.reload()
  expect tab.texts(css("#week, #cash")) == ["2", "$160"]
}

// In week 2 she offers four bowls at $16, and not the three at $18 that this tab still shows.
test "a tab that wakes doesn't take an offer that its player hasn't seen" {
  tab = open_tab("/")
  go_to(tab, "Neighbors")
  end_week_elsewhere(tab)
  tab.click("Rent to Inés for $54")
  expect tab.texts(css(".promise h3")) == []
  tab.click("Rent to Inés for $64")
  expect tab.texts(css(".promise h3")) == ["Inés: 4 celadon bowls"]
}

// Another tab has undone the throw, and the bowl's id has gone to Wren's vase.
test "a tab that wakes doesn't pack another pot in place of the one in its hand" {
  tab = open_tab("/")
  tab.click("Throw one cobalt bowl")
  tab.press_in(pile("Cobalt bowl"), "enter")
  var elsewhere = Studio()
  elsewhere.accept(:wren, 1)
  save_unheard(tab, elsewhere)
  tab.press("enter")
  expect shelves(tab)[0] == "empty" and advice(tab).starts_with("Wren’s oxblood vase")
}

test "in a tab that wakes, the apprentice waits to be asked again, and doesn't blame the kiln" {
  tab = open_with_cash(300)
  go_to(tab, "Upgrades")
  tab.click("Hire for $300")
  var elsewhere = studio_with_cash(300)
  elsewhere.upgrade(:crew(:apprentice))
  elsewhere.end_week(1)
  save_unheard(tab, elsewhere)
  tab.click("Apprentice, pack these")
  expect tab.is_visible("Let the week pass") and tab.count(css(".toast")) == 0
  tab.click("Apprentice, pack these")
  expect tab.is_visible("Fire 6 pots")
}

test "in a tab that wakes, an upgrade counts the harm to pots that another tab packed" {
  tab = open_with_cash(280)
  go_to(tab, "Upgrades")
  var elsewhere = studio_with_cash(280)
  elsewhere.place(1, Spot { shelf: 0, x: 385, y: 55 })
  save_unheard(tab, elsewhere)
  tab.click("Buy for $280")
  expect tab.has_text(css(".toast"), "made 1 packed pot less safe")
}

test "the button in an upgrade's message doesn't take back another tab's later move instead" {
  var elsewhere = studio_with_cash(290)
  elsewhere.place(1, Spot { shelf: 0, x: 385, y: 55 })
  tab = open_with(elsewhere)
  go_to(tab, "Upgrades")
  tab.click("Buy for $280")
  var later = history_in(stored_save(tab) else "") else panic("It's unread.")
  expect later.play(copy later.studio, :buy_clay)
  save_unheard(tab, Save.whole(later))
  tab.click("Take it back")
  expect cash(tab) == "$0"
}
