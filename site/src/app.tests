import test_tabs { css, open_tab }
import ./player { go_to, pack, show_shelf }
import ./rules/outlook { Outlook }
import ./rules/pots { Glaze }
import ./rules/studio { Studio }

with test_tabs

test "a new game has six mugs on the bench and $120" {
  tab = open_tab("/")
  expect tab.texts(css("#week, #cash")) == ["1", "$120"]
  expect tab.texts(css(".pile .name")) == ["Celadon mug", "Cobalt mug", "Honey mug"]
  expect tab.texts(css(".pile .count")) == ["×2", "×2", "×2"]
}

test "the first week in README.md goes just as it says" {
  tab = open_tab("/")
  for button in ["Honey", "Throw one honey bowl"] { tab.click(button) }
  go_to(tab, "Neighbors")
  tab.type("Pieces to take from Tomo", "2 of 4")
  tab.click("Rent to Tomo for $32")

  pack(tab, "Tomo’s tenmoku mug", [(180, 55), (80, 245)])
  pack(tab, "Honey mug", [(280, 245), (385, 150)])
  expect tab.texts(css(".standing .heat")) == ["1273°", "1271°", "1179°", "1181°"]
  show_shelf(tab, 2)
  pack(tab, "Celadon mug", [(200, 55), (100, 245)])
  pack(tab, "Honey bowl", [(300, 150)])
  expect tab.texts(css(".standing .heat")) == ["1248°", "1252°", "1177°"]
  show_shelf(tab, 3)
  pack(tab, "Cobalt mug", [(210, 55), (140, 245)])
  expect tab.texts(css(".standing .heat")) == ["1229°", "1228°"]
  expect tab.texts(css(".tally li, #forecast .total")) == ["9 prize", "Profit $55"]

  for button in ["Fire 9 pots", "Open the kiln"] { tab.click(button) }
  expect tab.texts(css("#summary")) == ["The fire ran 3° hot, and 9 of 9 came out fine or better."]
  expect tab.texts(css(".opening dl div"))
    == ["Your pots $173", "Neighbors’ rent $32", "A week’s wood −$150", "Profit $55"]
  expect tab.texts(css(".trust-changes strong")) == ["Tomo 5 → 7"]
  tab.click("On to week 2")
  expect tab.texts(css("#week, #cash")) == ["2", "$175"]
}

// Nobody playing that week by hand will hit the same millimeters.
test "in README.md's week, a pot is safe within 5 degrees of its best heat, and a prize" {
  (studio, glaze) = (Studio(), each(Glaze.honey, :cobalt, :celadon, :tenmoku))
  heat = glaze.ideal + each(-5..=5)
  expect Outlook(glaze, heat, studio.burner).safety == :safe
  expect glaze.grade_at(heat + studio.week.draft.drift(studio.burner)) == :prize
}

test "no screen keeps anything in a tooltip that the keyboard can't reach" {
  // The help also gives the header's goal, and the wheel also names the scale's glazes.
  mouse_only = css(`[data-tip]:not(button, [tabindex="0"], :has(> #best), .scale li)`)
  tab = open_tab("/")
  pack(tab, "Honey mug", [(385, 55)])
  for corner in ["Upgrades", "Wheel", "Neighbors"] {
    go_to(tab, corner)
    expect tab.count(mouse_only) == 0
  }

  for button in [
    "Rent to Wren for $85", "Fire 1 pot", "Go ahead and pay", "Open the kiln", "On to week 2",
    "The books", "Neighbors’ pieces", "Close", "How to play",
  ] {
    tab.click(button)
    expect (button, tab.count(mouse_only)) == (button, 0)
  }
}

test "random use doesn't break the page" {
  set_time_limit(120s)
  open_tab("/").run_random_steps(60)
}
