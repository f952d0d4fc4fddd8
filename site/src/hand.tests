import test_tabs { css, open_tab }
import ./player { advice, click_shelf, go_to, pack, pile, shelves }

with test_tabs

test "a held pot says what the heat under it would do" {
  tab = open_tab("/")
  tab.click(pile("Celadon mug"))
  expect advice(tab) == "Celadon mug, best at 1250°. Stand its center in the lit band."
  tab.point_at(css("#shelf"), 100.0, 245.0)
  expect advice(tab).ends_with("1266°: fine, but the fire may drift enough to spoil it.")
  tab.point_at(css("#shelf"), 140.0, 245.0)
  expect advice(tab).ends_with("Here it’s 1256°: prize.")
  tab.point_at(css("#shelf"), 110.0, 75.0)
  expect advice(tab).ends_with("Here it’s 1304°, too hot: a waster.")
  tab.point_at(css("#shelf"), 320.0, 55.0)
  expect advice(tab).ends_with("Here it’s 1211°, too cool: a second.")
  expect shelves(tab) == ["empty", "empty", "empty"]
}

test "two clicks in one place set down two pots side by side, and a reload keeps them" {
  tab = open_tab("/")
  pack(tab, "Honey mug", [(385, 55), (385, 55)])
  tab.reload()
  expect shelves(tab) == ["2 pots, 10 cm", "empty", "empty"]
  expect tab.attribute("Honey mug at 1195°: prize", "transform") == "translate(385 55)"
  expect tab.attribute("Honey mug at 1223°, too hot: a second", "transform") == "translate(275 55)"
  expect tab.texts(css(".pile .name")) == ["Celadon mug", "Cobalt mug"]
}

test "a plate that has no gap near it says so, and isn't set down" {
  tab = open_tab("/")
  for button in ["Plate", "Throw one cobalt plate"] { tab.click(button) }
  pack(tab, "Cobalt mug", [(220, 150)])
  expect advice(tab) == "The tallest pot sets a shelf’s height, so keep tall pots together."
  tab.click(pile("Cobalt plate"))
  click_shelf(tab, 220, 150)
  expect tab.texts(css(".held .refusal")) == ["No room"]
  expect advice(tab) == "Cobalt plate, best at 1230°. There’s no room for it here."
  expect shelves(tab) == ["1 pot, 10 cm", "empty", "empty"]
}

test "a pot can be moved to another shelf, and back to the bench" {
  tab = open_tab("/")
  pack(tab, "Honey mug", [(385, 55)])
  click_shelf(tab, 385, 55)
  player.show_shelf(tab, 2)
  click_shelf(tab, 385, 55)
  expect shelves(tab) == ["empty", "1 pot, 10 cm", "empty"]
  expect tab.texts(css(".standing text")) == ["Prize", "1191°"]

  click_shelf(tab, 385, 55)
  tab.click("Back to the bench")
  expect shelves(tab) == ["empty", "empty", "empty"]
  expect tab.is_visible("Honey mug, 2 on the bench")
}

test "a vase that's carried up a shelf is forecast for the stack as it will be" {
  tab = open_tab("/")
  go_to(tab, "Neighbors")
  tab.click("Rent to Wren for $85")
  pack(tab, "Wren’s oxblood vase", [(65, 150)])
  expect tab.attribute(css(".standing .reach"), "r") == "64"
  click_shelf(tab, 65, 150)
  player.show_shelf(tab, 2)
  tab.point_at(css("#shelf"), 65.0, 150.0)
  expect tab.texts(css(".held .heat")) == ["1294°"]
}

test "a neighbor's vase can leave no height for a jug on another shelf" {
  tab = open_tab("/")
  tab.click("Jug")
  tab.click("Throw one cobalt jug")
  go_to(tab, "Neighbors")
  tab.click("Rent to Wren for $85")
  pack(tab, "Wren’s oxblood vase", [(65, 150)])

  player.show_shelf(tab, 2)
  tab.click(pile("Cobalt jug"))
  click_shelf(tab, 240, 150)
  expect advice(tab).contains("Too tall") and shelves(tab) == ["1 pot, 25 cm", "empty", "empty"]
  player.show_shelf(tab, 1)
  click_shelf(tab, 240, 150)
  expect shelves(tab) == ["2 pots, 25 cm", "empty", "empty"]
}
