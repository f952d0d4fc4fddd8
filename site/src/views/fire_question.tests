import test_tabs { BrowserTab, css, open_tab }
import ../player { cash, go_to, open_with, pack, stored_save }
import ../rules/studio { Equipment, careless_studio }

with test_tabs

fn question(tab: BrowserTab) -> List<Text> {
  tab.texts(css(".question :is(h2, li, dl div, button)"))
}

fn open_and_rent_to(offer: Str) -> BrowserTab {
  tab = open_tab("/")
  go_to(tab, "Neighbors")
  tab.click("Rent to {offer}")
  tab
}

test "a piece that's only at risk brings a question, which doesn't say that the player will pay" {
  tab = open_and_rent_to("Tomo for $64")
  pack(tab, "Tomo’s tenmoku mug", [(220, 55)])
  expect tab.is_visible("1251°")
  saved = stored_save(tab)
  tab.click("Fire 1 pot")
  expect question(tab) == [
    "Risk the neighbors’ pieces?",
    "Tomo: 1 tenmoku mug on shelf 1 at risk $30",
    "At risk if the fire drifts $30",
    "Keep packing",
    "Fire anyway",
  ]
  expect tab.is_focused("Keep packing")
  if each(false, true) { tab.press("escape") } else { tab.click("Keep packing") }
  expect question(tab) == [] and stored_save(tab) == saved
  expect tab.is_focused("Fire 1 pot")

  for button in ["Fire 1 pot", "Fire anyway", "Open the kiln"] { tab.click(button) }
  expect tab.texts(css(".rack :is(.grade, strong)")) == ["Fine 1254°", "$16"]
  tab.click("On to week 2")
  expect cash(tab) == "−$14"
}

test "the player's own waster brings no question, and nor do pieces that can wait" {
  tab = open_and_rent_to("Tomo for $64")
  pack(tab, "Tomo’s tenmoku mug", [(55, 245)])
  pack(tab, "Honey mug", [(100, 75)])
  expect tab.is_visible("1278°") and tab.texts(css(".tally li")) == ["1 prize", "1 waster"]
  tab.click("Fire 2 pots")
  expect question(tab) == [] and tab.is_visible("Open the kiln")
}

test "pieces that are alike share a line, and a sum of $0 is left out" {
  tab = open_and_rent_to("Inés for $54")
  tab.click("Let the week pass")
  expect question(tab) == [
    "Let the neighbors down?",
    "Inés: 3 celadon bowls on the bench due this week $35 each",
    "Owed if the forecast holds $105",
    "Keep packing",
    "Go ahead and pay",
  ]
}

test "a yes doesn't cover a piece that another tab took in while the question was open" {
  tab = open_and_rent_to("Inés for $54")
  tab.click("Let the week pass")
  _ = open_and_rent_to("Wren for $85")
  tab.click("Go ahead and pay")
  expect tab.texts(css("#week, #cash")) == ["1", "$120"]
  tab.click("Let the week pass")
  expect question(tab).has("Owed if the forecast holds $265")
}

test "a toast hides while the question is open, and comes back when it closes" {
  largest = Equipment { chamber: :hill, shelving: :carbide, burner: :hearth, crew: :apprentice }
  tab = open_with(careless_studio(largest, 1))
  tab.click("Apprentice, pack these")
  tab.press_in(css("#forecast .primary"), "enter")
  expect tab.is_visible("Keep packing") and not tab.is_visible(css(".toast"))
  tab.press("escape")
  expect tab.is_visible(css(".toast"))
}

test "on a phone, a long list scrolls and leaves the sums and the buttons in reach" {
  (width, height) = each((320, 568), (740, 360))
  largest = Equipment { chamber: :hill, shelving: :carbide, burner: :hearth, crew: :apprentice }
  tab = open_with(careless_studio(largest, 1))
  tab.resize(width, height)
  tab.click("Apprentice, pack these")
  expect tab.is_visible(css(".toast"))
  tab.press_in(css("#forecast .primary"), "enter")
  expect not tab.is_visible(css(".toast"))
  expect tab.bounding_box(css(".question li:last-child")).y > F64(height)
  for part in ["h2", "li:first-child", "dl", "button:first-child", "button:last-child"] {
    box = tab.bounding_box(css(".question {part}"))
    expect box.y >= 0.0 and box.y + box.height <= F64(height)
    expect box.x >= 0.0 and box.x + box.width <= F64(width)
  }
}
