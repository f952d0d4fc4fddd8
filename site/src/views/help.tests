import test_tabs { css, open_tab }
import ../player { cash }

with test_tabs

test "the help shows a jug at every grade" {
  tab = open_tab("/")
  tab.click("How to play")
  expect tab.texts(css("figure li"))[..4]
    == ["1310° Waster $0", "1286° Second $18", "1274° Fine $45", "1250° Prize $68"]
}

test "the help gives the six rules of trust" {
  tab = open_tab("/")
  for button in ["How to play", "Trust and offers"] { tab.click(button) }
  expect tab.count(css("#trust-rules li")) == 6 and tab.is_visible("They’re wary: up 1.")
}

test "the help says how to swap two pots, and lists the key" {
  tab = open_tab("/")
  for button in ["How to play", "Swapping two pots", "Keys"] { tab.click(button) }
  expect tab.has_text(css("#swap-rules"), "Hold a pot, press Swap, and choose a packed pot")
  expect tab.is_visible("Swap it with a packed pot")
}

test "a new game has to be confirmed" {
  tab = open_tab("/")
  for button in ["Buy 10 kg, $10", "How to play", "New game", "Cancel"] { tab.click(button) }
  expect cash(tab) == "$110"
  for button in ["New game", "Start again"] { tab.click(button) }
  expect cash(tab) == "$120" and tab.is_disabled("Undo")
}
