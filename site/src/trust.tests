// Whole weeks, played on the page, that follow the neighbors' trust.
import json
import test_tabs { BrowserTab, css, open_tab }
import ./player {
  cash, go_to, let_week_pass, open_saved, open_with, open_with_loyal_tomo, pack, take_pieces,
  trust_rows,
}
import ./rules/saves { saved_before_trust }
import ./rules/studio { Studio, with_trust }

with test_tabs

// Ends the week with these buttons, and returns the report's changes of trust.
fn reported_after(tab: BrowserTab, buttons: [Str]) -> List<Text> {
  for button in buttons { tab.click(button) }
  changes = tab.texts(css(".trust-changes li"))
  tab.click(css(".reckoning button"))
  changes
}

fn callers(tab: BrowserTab) -> List<Text> {
  tab.texts(css(".offer h3")).map(title => Text(title.cut(':').0)).sorted()
}

test "trust goes by the real grade, and the report is the same after a reload" {
  tab = open_tab("/")
  take_pieces(tab, "Tomo", 1)
  pack(tab, "Tomo’s tenmoku mug", [(55, 245)])
  expect tab.is_visible("1278°") and trust_rows(tab)[1] == "Tomo 5 → 7 friendly usual fees"
  reported = reported_after(tab, ["Fire 1 pot", "Open the kiln"])
  expect reported == ["Tomo 5 → 6: you returned their work"] and cash(tab) == "−$14"
  tab.reload()
  expect reported_after(tab, ["The books", "See week 1 again"]) == reported

  expect reported_after(tab, ["Let the week pass"]) == [] and cash(tab) == "$26"
  go_to(tab, "Neighbors")
  expect trust_rows(tab)[1] == "Tomo 6 friendly fees +10%"
}

test "one prize doesn't make up for two pieces that missed their week" {
  tab = open_tab("/")
  take_pieces(tab, "Inés", 3)
  pack(tab, "Inés’s celadon bowl", [(220, 75)])
  expect reported_after(tab, ["Fire 1 pot", "Go ahead and pay", "Open the kiln"])
    == ["Inés 5 → 2: you had to pay for their work"]
  expect cash(tab) == "−$82" and callers(tab).size == 3 and not callers(tab).has("Inés")
  let_week_pass(tab)
  expect trust_rows(tab)[0] == "Inés 3 friendly fees −20%"
}

test "a wary neighbor's pieces are settled as agreed, and he stays away until he's friendly" {
  tab = open_tab("/")
  take_pieces(tab, "Tomo", 4)
  pack(tab, "Tomo’s tenmoku mug", [(385, 245)])
  expect reported_after(tab, ["Fire 1 pot", "Go ahead and pay", "Open the kiln"])
    == ["Tomo 5 → 2: you had to pay for their work"]
  expect cash(tab) == "−$60" and tab.texts(css(".promise h3")) == ["Tomo: 3 tenmoku mugs"]
  expect tab.has_text(css(".promise"), "$16 each, or you owe $30")

  tab.click("Let the week pass")
  expect tab.texts(css(".owed dd")) == ["$90"]
  expect reported_after(tab, ["Go ahead and pay"]) == ["Tomo 2 → 0: you had to pay for their work"]
  expect cash(tab) == "−$110"
  for trust in 0..3 {
    expect not callers(tab).has("Tomo")
    expect reported_after(tab, ["Let the week pass"])
      == ["Tomo {trust} → {trust + 1}: time has made them less wary"]
  }
}

test "each neighbor gets the first rule that fits them, and the next offers go by the new trust" {
  tab = open_with(with_trust(Studio(), [7, 6, 9, 8, 0, 5]))
  for owner in ["Inés", "Tomo"] { take_pieces(tab, owner, 1) }
  tab.click("Rent to Wren for $85")
  pack(tab, "Inés’s celadon bowl", [(205, 195)])
  pack(tab, "Tomo’s tenmoku mug", [(190, 55)])
  pack(tab, "Wren’s oxblood vase", [(65, 170)])
  for button in ["Fire 3 pots", "Fire anyway", "Open the kiln"] { tab.click(button) }
  expect tab.texts(css(".rack .grade")) == ["Prize 1295°", "Prize 1271°", "Fine 1230°"]
  expect reported_after(tab, []) == [
    "Tomo 6 → 8: all that you returned were prizes",
    "Wren 9 → 10: all that you returned were prizes",
    "Abe 8 → 7: you held none of their work",
    "Marit 0 → 1: time has made them less wary",
  ]
  expect cash(tab) == "$89"
  expect tab.texts(css("#trust .figure")) == ["7", "8 → 7", "10 → 9", "7", "1 → 2", "5"]

  expect callers(tab) == ["Abe", "Inés", "Kofi", "Tomo", "Wren"]
  for deal in tab.texts(css(".offer .deal")) {
    is_loyal = deal.cut(':').0 is "Tomo" | "Wren"
    expect deal.contains("by next week")
      or deal.contains(if is_loyal { "by week 4" } else { "this week" })
  }
}

test "a loyal neighbor's pieces can wait, and he stays loyal while they're held" {
  tab = open_with_loyal_tomo()
  tab.click("Rent to Tomo for $40")
  tab.reload()
  for _ in 0..2 { expect reported_after(tab, ["Let the week pass"]) == [] }
  tab.click("Let the week pass")
  expect tab.texts(css(".owed dd")) == ["$60"]
  expect reported_after(tab, ["Go ahead and pay"]) == ["Tomo 8 → 5: you had to pay for their work"]
}

test "a save from before trust is as it was, with everyone at 5" {
  tab = open_saved(saved_before_trust.utf8_lossy())
  go_to(tab, "Neighbors")
  expect tab.texts(css("#week, #cash")) == ["2", "$55"]
  expect tab.texts(css("#trust .figure")) == ["5", "5 → 2", "5", "5", "5", "5"]
  expect tab.texts(css(".offer button"))
    == ["Rent to Kofi for $85", "Rent to Abe for $23", "Rent to Inés for $64"]
  expect tab.texts(css(".promise .deal > :not(.muted)"))
    == ["Tomo: 4 tenmoku mugs", "Fire at 1270°, this week", "$16 each, or you owe $30"]
  expect reported_after(tab, ["The books", "See week 1 again"]) == []
}

test "a save with a trust outside 0 to 10 is damaged" {
  saved = json.encode(with_trust(Studio(), [5; 6]))
  tab = open_saved(saved.replace(`["kofi",5]`, "[\"kofi\",{each(-1, 11)}]"))
  expect tab.texts(css(".alert")) == ["Your saved game couldn’t be read, so this is a new one."]
}
