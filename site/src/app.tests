import test_tabs { css, open_tab }
import ./player { go_to, pack }

with test_tabs

test "a new game has six mugs on the bench and $120" {
  tab = open_tab("/")
  expect tab.texts(css("#week, #cash")) == ["1", "$120"]
  expect tab.texts(css(".pile .name")) == ["Celadon mug", "Cobalt mug", "Honey mug"]
  expect tab.texts(css(".pile .count")) == ["×2", "×2", "×2"]
}

test "no screen keeps anything in a tooltip that the keyboard can't reach" {
  // The help also gives the header's goal, and the wheel also names the scale's glazes.
  mouse_only = css(`[data-tip]:not(button, [tabindex="0"], :has(> #best), .scale li)`)
  tab = open_tab("/")
  pack(tab, "Honey mug", [(385, 55)])
  for corner in ["Upgrades", "Wheel", "Neighbors"] {
    go_to(tab, corner)
    expect tab.count(mouse_only) == 0
  }

  for button in [
    "Rent to Wren for $85", "Fire 1 pot", "Go ahead and pay", "Open the kiln", "On to week 2",
    "The books", "Neighbors’ pieces", "Close", "How to play",
  ] {
    tab.click(button)
    expect (button, tab.count(mouse_only)) == (button, 0)
  }
}

test "random use doesn't break the page" {
  set_time_limit(120s)
  open_tab("/").run_random_steps(60)
}
