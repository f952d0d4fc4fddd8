// Undo and Redo on the page: in one tab, across reloads and tabs, and with the storage full.
import random
import test_tabs { BrowserTab, css, open_tab, role }
import ./player {
  cash, end_week_elsewhere, go_to, let_week_pass, open_saved, open_with, open_with_cash, pack, pile,
  saved_game, shelves, show_shelf, start_new_game,
}
import ./rules/saves { saved_with_steps }
import ./rules/studio { Equipment, Studio, first_equipment, studio_with, take_every_offer }

with test_tabs

const buy_clay = "Buy 10 kg, $10"
const take_vase = "Rent to Wren for $85"

test "moves are undone and redone one at a time" {
  tab = open_tab("/")
  tab.click(buy_clay)
  pack(tab, "Honey mug", [(385, 55)])
  tab.click("Undo")
  expect shelves(tab)[0] == "empty" and cash(tab) == "$110"
  tab.click("Undo")
  expect cash(tab) == "$120" and tab.is_disabled("Undo")
  for _ in 0..2 { tab.click("Redo") }
  expect shelves(tab)[0] == "1 pot, 10 cm" and tab.is_disabled("Redo")
}

// Throwing for the hill kiln and packing it by hand can take this many moves.
test "Undo goes back to the start of even a long week" {
  set_time_limit(120s)
  tab = open_with_cash(2500)
  for _ in 0..250 { tab.click(buy_clay) }
  expect cash(tab) == "$0"
  while tab.is_enabled("Undo") { tab.click("Undo") }
  expect cash(tab) == "$2,500"
}

test "undoing new shelves leaves a shelf in view that still exists" {
  tab = open_with_cash(220)
  go_to(tab, "Upgrades")
  tab.click("Buy for $220")
  show_shelf(tab, 4)
  tab.click("Undo")
  expect tab.name_of(css("#shelf")) == "Shelf 3 from above"
}

test "a week that has ended can't be undone" {
  tab = open_tab("/")
  tab.click(buy_clay)
  tab.click("Let the week pass")
  tab.click("On to week 2")
  expect tab.is_disabled("Undo")
}

test "a week that another tab ended while this one was asleep can't be undone" {
  tab = open_tab("/")
  tab.click(buy_clay)
  end_week_elsewhere(tab)
  tab.click("Undo")
  expect tab.texts(css("#week, #cash")) == ["2", "$160"]
}

test "in a tab that slept through a week's end, Undo goes back only to the start of the new week" {
  tab = open_tab("/")
  end_week_elsewhere(tab)
  tab.click(buy_clay)
  expect tab.texts(css("#week, #cash")) == ["2", "$150"]
  tab.click("Undo")
  expect tab.texts(css("#week, #cash")) == ["2", "$160"] and tab.is_disabled("Undo")
}

test "an agreement is taken back after a reload, and nothing is owed for it" {
  tab = open_tab("/")
  tab.click(buy_clay)
  go_to(tab, "Neighbors")
  tab.click(take_vase)
  pack(tab, "Wren’s oxblood vase", [(65, 170)])
  tab.reload()
  tab.click("Undo")
  expect shelves(tab)[0] == "empty" and tab.is_visible("Wren’s oxblood vase, 1 on the bench")
  tab.reload()
  go_to(tab, "Neighbors")
  tab.click("Undo")
  expect tab.is_visible(take_vase) and cash(tab) == "$110"
  tab.click("Undo")
  expect cash(tab) == "$120" and tab.is_disabled("Undo")
  let_week_pass(tab)
  expect cash(tab) == "$160" and saved_game(tab).trust.of(:wren) == 5 and tab.is_disabled("Undo")
  tab.reload()
  expect tab.is_disabled("Undo")
}

test "one tab takes back both tabs' moves, newest first, but not a game that was replaced" {
  (first, second) = (open_tab("/"), open_tab("/"))
  go_to(first, "Neighbors")
  first.click(take_vase)
  second.click(buy_clay)
  first.click("Undo")
  expect cash(first) == "$120" and not first.is_visible(take_vase)
  first.click("Undo")
  go_to(second, "Neighbors")
  for tab in [first, second] {
    expect cash(tab) == "$120" and tab.is_visible(take_vase) and tab.is_disabled("Undo")
  }

  go_to(first, "Wheel")
  first.click(buy_clay)
  start_new_game(first)
  for tab in [first, second] {
    tab.reload()
    expect cash(tab) == "$120" and tab.is_disabled("Undo")
  }
}

test "an earlier version's save loads with its Undo, which takes back every kind of move" {
  tab = open_saved(saved_with_steps.utf8_lossy())
  expect cash(tab) == "$676" and shelves(tab) == ["empty", "empty", "empty"]
  tab.click("Undo")
  expect shelves(tab) == ["4 pots, 10 cm", "2 pots, 10 cm", "2 pots, 10 cm"]
  for _ in 0..9 { tab.click("Undo") }
  expect cash(tab) == "$1,000" and tab.is_disabled("Undo")
}

// Week 31 with the best of everything, and every offer so far in the ledger.
fn late_studio() -> Studio {
  best = Equipment { chamber: :hill, shelving: :carbide, burner: :blower, crew: :thrower }
  var studio = studio_with(best, 900_000)
  for seed in 0..30 {
    take_every_offer(edit studio)
    studio.end_week(seed)
  }

  studio
}

test "after a reload, Undo goes back through 200 moves of a late week" {
  set_time_limit(300s)
  begun = late_studio()
  tab = open_with(begun)
  for _ in 0..10 {
    for button in [buy_clay, "Buy 5 coats, $14"] { tab.click(button) }
    for _ in 0..4 { tab.click("Throw one cobalt bowl") }
    tab.press_in(pile("Cobalt bowl"), "enter")
    for key in ["enter", "escape"] { tab.press(key) }
    for button in ["Apprentice, pack these", "Unpack all"] { tab.click(button) }
    for _ in 0..11 { tab.click(buy_clay) }
  }

  tab.reload()
  for _ in 0..199 { tab.click("Undo") }
  expect saved_game(tab).clay == begun.clay + 10
  tab.click("Undo")
  expect saved_game(tab) == begun and tab.is_disabled("Undo")
}

fn open_with_a_move_to_redo() -> BrowserTab {
  tab = open_tab("/")
  for button in [buy_clay, "Undo"] { tab.click(button) }
  expect not tab.is_disabled("Redo")
  tab
}

test "Redo doesn't bring back a week that has ended" {
  tab = open_with_a_move_to_redo()
  for button in ["Let the week pass", "On to week 2"] { tab.click(button) }
  expect tab.is_disabled("Redo")
  tab.press_in("The books", "control+shift+z")
  expect tab.texts(css("#week, #cash")) == ["2", "$160"]
}

test "Redo doesn't bring back a week that another tab has ended" {
  tab = open_with_a_move_to_redo()
  open_tab("/").click("Let the week pass")
  expect tab.texts(css("#week, #cash")) == ["2", "$160"] and tab.is_disabled("Redo")
}

test "Redo doesn't bring back a week that another tab ended while this one was asleep" {
  tab = open_with_a_move_to_redo()
  end_week_elsewhere(tab)
  tab.click("Redo")
  expect tab.texts(css("#week, #cash")) == ["2", "$160"] and tab.is_disabled("Redo")
  tab.reload()
  expect tab.texts(css("#week, #cash")) == ["2", "$160"]
}

test "Redo doesn't bring back a game that another tab replaced, even one that looked new" {
  tab = open_with_a_move_to_redo()
  start_new_game(open_tab("/"))
  expect tab.is_disabled("Redo")
}

test "a week stays ended even if the browser couldn't save that" {
  tab = open_with_a_move_to_redo()
  tab.set_storage_full(true)
  for button in ["Let the week pass", "On to week 2", buy_clay, "Undo"] { tab.click(button) }

  expect tab.texts(css("#week, #cash")) == ["2", "$160"] and tab.is_disabled("Undo")
  tab.press_in("The books", "control+shift+z")
  expect tab.texts(css("#week, #cash")) == ["2", "$150"]
}

test "with room for the game but not its steps, the game is saved, and this tab can still undo" {
  tab = open_tab("/")
  tab.store(:local, "other", "x".repeat(5 * 1024 * 1024 - 1500))
  for _ in 0..3 { tab.click(buy_clay) }
  tab.click("Undo")
  expect cash(tab) == "$100" and tab.count(role(:alert)) == 0
  tab.reload()
  expect cash(tab) == "$100" and tab.is_disabled("Undo")
}

test "once there's room again, the next move saves all of the week's steps" {
  tab = open_tab("/")
  tab.store(:local, "other", "x".repeat(5 * 1024 * 1024 - 1500))
  tab.click(buy_clay)
  tab.store(:local, "other", none)
  tab.click(buy_clay)
  tab.reload()
  for _ in 0..2 { tab.click("Undo") }
  expect cash(tab) == "$120" and tab.is_disabled("Undo")
}

test "a tab that couldn't save doesn't undo its way over a week that another has ended" {
  tab = open_tab("/")
  tab.set_storage_full(true)
  tab.click(buy_clay)
  expect tab.count(role(:alert)) == 1
  tab.set_storage_full(false)
  let_week_pass(open_tab("/"))
  for button in ["Undo", "Redo"] { press_if_there(tab, button) }
  expect saved_game(tab).week.number == 2
}

type Act = buy | throw | rent | pack | ask_apprentice | undo | redo | reload | end_week | new_game

fn press_if_there(tab: BrowserTab, target: Str) {
  if tab.count(target) > 0 and tab.is_enabled(target) { tab.click(target) }
}

fn act_out(tab: BrowserTab, act: Act) {
  match act {
    :buy => press_if_there(tab, buy_clay)
    :throw => press_if_there(tab, "Throw one cobalt bowl")
    :rent => {
      go_to(tab, "Neighbors")
      press_if_there(tab, css(".offer:first-child button"))
      go_to(tab, "Wheel")
    }
    :pack => if tab.count(css(".pile")) > 0 {
      tab.press_in(css(".piles > :first-child .pile"), "enter")
      for key in ["enter", "escape"] { tab.press(key) }
    }
    :ask_apprentice => press_if_there(tab, "Apprentice, pack these")
    :undo => press_if_there(tab, "Undo")
    :redo => press_if_there(tab, "Redo")
    :reload => tab.reload()
    :end_week => {
      tab.click(css("#forecast > button"))
      for button in [css(".question footer :last-child"), css(".night button")] {
        press_if_there(tab, button)
      }

      tab.click(css(".reckoning button"))
    }
    :new_game => start_new_game(tab)
  }
}

// The model is two piles of whole games, which know nothing of tabs or reloads.
test "whoever moves or reloads, Undo and Redo go through just this week's games, in order" {
  set_time_limit(300s)
  var rng = random.new(each(0..4))
  hired = Equipment { ..first_equipment, crew: :apprentice }
  tabs = [open_with(studio_with(hired, 120)), open_tab("/")]
  var earlier = List<Studio>(), later = List<Studio>()
  acts = Act.all[..] + [Act.undo, :undo, :undo, :redo, :redo]
  for _ in 0..50 {
    (tab, act) = (tabs[rng.below(2)], acts[rng.below(acts.size)])
    (before, could_redo) = (saved_game(tab), tab.is_enabled("Redo"))
    act_out(tab, act)
    now = saved_game(tab)
    if act is :end_week | :new_game {
      (earlier, later) = ([], [])
    } else if act == :undo and earlier.pop() is some(previous) {
      expect now == previous and tab.is_enabled("Redo")
      later.push(before)
    } else if act == :redo and could_redo {
      expect later.pop() == now
      earlier.push(before)
    } else if now != before {
      expect act is not :undo | :redo | :reload
      earlier.push(before)
      later.clear()
    }

    for either in tabs {
      expect either.is_disabled("Undo") == earlier.is_empty()
      expect either.is_disabled("Redo") or not later.is_empty()
    }
  }
}
