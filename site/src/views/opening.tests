import test_tabs { BrowserTab, css, open_tab, wait }
import ../player { advice, cash, go_to, open_with, pack, saved_game, show_shelf }
import ../rules/ledger { Terms }
import ../rules/pots { Glaze }
import ../rules/studio { Studio, hill_kiln_with, take_every_offer, with_luck, with_offers }
import ../rules/week { Offer, Week }

with test_tabs

// The first week's fire runs 3 degrees hot, which takes Tomo's second mug from 1288 to 1291.
fn fire_a_mixed_load() -> BrowserTab {
  tab = open_tab("/")
  go_to(tab, "Neighbors")
  tab.click("Rent to Tomo for $64")
  pack(tab, "Tomo’s tenmoku mug", [(80, 245), (155, 75)])
  pack(tab, "Honey mug", [(385, 55)])
  show_shelf(tab, 2)
  pack(tab, "Honey mug", [(110, 75)])
  expect tab.texts(css("#forecast dd")) == ["$18", "$32", "−$150", "−$100"]
  tab.click("Fire 4 pots")
  expect tab.texts(css(".question li")) == ["Tomo: 1 tenmoku mug on shelf 1 at risk $30"]
  tab.click("Fire anyway")
  tab
}

test "the open kiln shows each pot's heat, grade and fate, and the accounts add up" {
  tab = fire_a_mixed_load()
  expect tab.is_visible("Stoking through the night…")
  wait(3s)
  expect tab.texts(css("#summary")) == ["The fire ran 3° hot, and 2 of 4 came out fine or better."]
  expect tab.texts(css(".racks h3, .rack li")) == [
    "Shelf 2",
    "Honey mug best at 1180° Waster 1293° $0 scrapped",
    "Shelf 1",
    "Tenmoku mug best at 1270° Prize 1274° $16 back to Tomo",
    "Tenmoku mug best at 1270° Second 1291° −$30 paid to Tomo",
    "Honey mug best at 1180° Prize 1198° $18 sold",
  ]
  expect tab.count(css(".rack .overfired")) == 2 and tab.count(css(".rack .bloom")) == 2
  expect tab.texts(css(".opening dd")) == ["$18", "$16", "−$30", "−$150", "−$146"]

  tab.click("On to week 2")
  expect tab.texts(css("#best")) == ["2 of 60"]
  expect cash(tab) == "−$26" and tab.texts(css(".pile .owner")) == ["Tomo’s, due"]
}

test "the open kiln names each pot and the heat that it wanted, with no need to hover" {
  tab = fire_a_mixed_load()
  tab.click("Open the kiln")
  expect tab.texts(css(".rack li", showing: "Waster"))[0].starts_with("Honey mug best at 1180°")
  expect tab.texts(css(".rack li", showing: "Second"))[0].starts_with("Tenmoku mug best at 1270°")
}

test "a seventh mug is one too many for the market, so the cheapest goes at half price" {
  tab = open_tab("/")
  expect tab.count(css(".glut")) == 0
  for button in ["Mug", "Honey", "Throw one honey mug"] { tab.click(button) }
  expect tab.texts(css(".glut")) == ["You have 7"]
  pack(tab, "Honey mug", [(385, 55), (385, 245), (275, 245)])
  pack(tab, "Cobalt mug", [(205, 195), (275, 55)])
  pack(tab, "Celadon mug", [(95, 245)])
  show_shelf(tab, 2)
  pack(tab, "Celadon mug", [(120, 245)])
  for button in ["Fire 7 pots", "Open the kiln"] { tab.click(button) }
  expect tab.count(css(".rack small", text: "sold")) == 6
  expect tab.texts(css(".rack li", showing: "half price"))
    == ["Honey mug best at 1180° Prize 1185° $9 half price"]
  expect tab.texts(css(".opening dl div"))[0] == "Your pots $141"

  tab.click("On to week 2")
  expect tab.texts(css("#week, #cash")) == ["2", "$111"]
  expect advice(tab) == "The wind has moved the hot spot. Throw pots to suit this week’s heat."
}

test "the report says when the fire ran just as forecast, and when it ran cool" {
  (luck, heat, ran) = each((0, 1195, "just as forecast"), (-100, 1183, "12° cool"))
  tab = open_with(with_luck(Studio(), luck))
  pack(tab, "Honey mug", [(385, 55)])
  for button in ["Fire 1 pot", "Open the kiln"] { tab.click(button) }
  expect tab.texts(css(".rack .grade")) == ["Prize {heat}°"]
  expect tab.texts(css("#summary")) == ["The fire ran {ran}, and 1 of 1 came out fine or better."]
}

test "a reload while the kiln burns neither loses the firing nor repeats it" {
  tab = fire_a_mixed_load()
  tab.reload()
  wait(5s)
  expect tab.texts(css("#week, #cash")) == ["2", "−$26"]
}

test "a cold week lists the pieces that missed it" {
  tab = open_tab("/")
  go_to(tab, "Neighbors")
  tab.click("Rent to Wren for $85")
  tab.click("Let the week pass")
  tab.click("Go ahead and pay")
  expect tab.texts(css(".racks h3, .rack li"))
    == ["Not fired in time", "Oxblood vase best at 1290° −$160 paid to Wren"]
  expect tab.texts(css(".opening dd")) == ["$0", "$0", "−$160", "$40", "−$120"]
}

test "a double click ends only one week" {
  tab = open_tab("/")
  tab.double_click("Let the week pass")
  tab.click("On to week 2")
  expect tab.texts(css("#week, #cash")) == ["2", "$160"]
}

test "on a narrow phone, each sum is on one line, and nothing overlaps or is cut off" {
  set_time_limit(120s)
  var studio = hill_kiln_with(1)
  studio = with_offers(studio, Week.first().offers.map(offer => Offer {
    ..offer,
    count: 12,
    terms: Terms { ..offer.terms, due: studio.week.number },
  }))

  take_every_offer(edit studio)
  tab = open_with(studio)
  tab.resize(320, 568)
  for button in ["Fire 1 pot", "Go ahead and pay", "Open the kiln"] { tab.click(button) }
  expect tab.texts(css(".opening dd"))[2..4] == ["−$2,700", "−$420"]

  (dialog, button) = (tab.bounding_box(css(".opening")), tab.bounding_box("On to week 3"))
  for row in 1..=5 {
    label = tab.bounding_box(css(".opening dl > :nth-child({row}) dt"))
    sum = tab.bounding_box(css(".opening dl > :nth-child({row}) dd"))
    expect sum.height < 32.0 and label.height < 32.0
    expect label.x + label.width <= sum.x and sum.x + sum.width <= dialog.x + dialog.width
    expect sum.x + sum.width <= button.x or sum.y + sum.height <= button.y
  }

  expect button.x + button.width <= 320.0 and button.y + button.height <= 568.0
  expect not tab.overflows_horizontally(css(".opening"))
}

test "sixty good pots win the game, and fifty-nine don't" {
  mugs = each(59, 60)
  tab = open_with(hill_kiln_with(mugs))
  tab.click("Fire {mugs} pots")
  tab.click("Open the kiln")
  expect tab.is_visible("One full kiln!") == (mugs == 60)
  expect tab.is_visible(css("#victory", showing: "in 2 weeks")) == (mugs == 60)
  expect tab.count(css(".rack li")) == mugs
  tab.click("On to week 3")
  expect tab.texts(css("#best")) == ["{mugs} of 60"]
}

test "a second full kiln has the same heading, but doesn't win the game again" {
  set_time_limit(120s)
  tab = open_with(hill_kiln_with(60))
  for button in ["Fire 60 pots", "Open the kiln"] { tab.click(button) }
  expect tab.is_visible("One full kiln!") and tab.has_text(css(".opening"), "you’ve won")
  for button in ["On to week 3", "Mug"] { tab.click(button) }
  for glaze in [Glaze.celadon, :tenmoku] {
    tab.click(glaze.label)
    for _ in 0..3 {
      for button in ["Buy 10 kg, $10", "Buy 5 coats, ${glaze.jar_price}"] { tab.click(button) }
      for _ in 0..5 { tab.click("Throw one {glaze.name} mug") }
    }
  }

  for button in ["Apprentice, pack these", css("#forecast .primary"), "Open the kiln"] {
    tab.click(button)
  }

  expect saved_game(tab).books[2].good_pots >= 60
  expect tab.is_visible("One full kiln!") and not tab.has_text(css(".opening"), "you’ve won")
}
