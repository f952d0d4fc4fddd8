import test_tabs { css, open_tab }
import ./player { cash, go_to, pack }

with test_tabs

test "a new game has six mugs on the bench and $120" {
  tab = open_tab("/")
  expect tab.texts(css("#week, #cash")) == ["1", "$120"]
  expect tab.texts(css(".pile .name")) == ["Celadon mug", "Cobalt mug", "Honey mug"]
  expect tab.texts(css(".pile .count")) == ["×2", "×2", "×2"]
}

test "each shelf has its own forecast, which is cooler higher up" {
  tab = open_tab("/")
  expect tab.texts(css(".corner")) == ["1291°", "1176°"]
  tab.click(css("[role=tab]", showing: "Shelf 3"))
  expect tab.texts(css(".corner")) == ["1283°", "1168°"]
}

test "the help shows a jug at every grade" {
  tab = open_tab("/")
  tab.click("How to play")
  expect tab.texts(css("figure li"))[..4]
    == ["1310° Waster $0", "1286° Second $18", "1274° Fine $45", "1250° Prize $68"]
}

test "the help gives the six rules of trust" {
  tab = open_tab("/")
  for button in ["How to play", "Trust and offers"] { tab.click(button) }
  expect tab.count(css("#trust-rules li")) == 6 and tab.is_visible("They’re wary: up 1.")
}

test "the help says how to swap two pots, and lists the key" {
  tab = open_tab("/")
  for button in ["How to play", "Swapping two pots", "Keys"] { tab.click(button) }
  expect tab.has_text(css("#swap-rules"), "Hold a pot, press Swap, and choose a packed pot")
  expect tab.is_visible("Swap it with a packed pot")
}

test "a new game has to be confirmed" {
  tab = open_tab("/")
  for button in ["Buy 10 kg, $10", "How to play", "New game", "Cancel"] { tab.click(button) }
  expect cash(tab) == "$110"
  for button in ["New game", "Start again"] { tab.click(button) }
  expect cash(tab) == "$120" and tab.is_disabled("Undo")
}

test "no screen keeps anything in a tooltip that the keyboard can't reach" {
  // The help also gives the header's goal, and the wheel also names the scale's glazes.
  mouse_only = css(`[data-tip]:not(button, [tabindex="0"], :has(> #best), .scale li)`)
  tab = open_tab("/")
  pack(tab, "Honey mug", [(385, 55)])
  for corner in ["Upgrades", "Wheel", "Neighbors"] {
    go_to(tab, corner)
    expect tab.count(mouse_only) == 0
  }

  for button in [
    "Rent to Wren for $85", "Fire 1 pot", "Go ahead and pay", "Open the kiln", "On to week 2",
    "The books", "Neighbors’ pieces", "Close", "How to play",
  ] {
    tab.click(button)
    expect (button, tab.count(mouse_only)) == (button, 0)
  }
}

test "the page fits a phone" {
  tab = open_tab("/")
  tab.resize(360, 740)
  expect not tab.overflows_horizontally(css("html"))
}

test "random use doesn't break the page" {
  set_time_limit(120s)
  open_tab("/").run_random_steps(60)
}
