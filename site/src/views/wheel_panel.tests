import test_tabs { css, open_tab }
import ../player { cash }

with test_tabs

test "throwing uses up supplies, and puts the pots on the bench" {
  tab = open_tab("/")
  for _ in 0..3 { tab.click("Throw one cobalt bowl") }
  expect tab.texts(css(".supplies strong")) == ["4 kg", "2 coats", "11 hours"]
  expect tab.is_visible("Cobalt bowl, 3 on the bench")
  expect tab.texts(css(".form"))[..3] == [
    "Mug You have 6 Market takes 6",
    "Bowl You have 3 Market takes 8",
    "Plate You have 0 Market takes 3",
  ]
}

test "the price includes this week's craze" {
  tab = open_tab("/")
  expect tab.texts(css("#market strong")) == ["Cobalt", "bowls"]
  tab.click("Jug")
  expect tab.texts(css("#recipe"))
    == ["Takes 3 kg, a coat and 2 hours. Sells for $51, or $77 as a prize."]
  expect tab.texts(css(".choice.glaze-cobalt small, .choice.glaze-celadon small"))
    == ["1230° · $51", "1250° · $45"]
}

test "the wheel says what's missing, and supplies cost what their buttons say" {
  tab = open_tab("/")
  tab.click("Vase")
  tab.click("Oxblood")
  expect tab.is_disabled("Throw one oxblood vase") and tab.is_visible("Buy some oxblood first.")
  tab.click("Buy 5 coats, $50")
  for _ in 0..2 { tab.click("Throw one oxblood vase") }
  expect tab.is_visible("Buy more clay first.")
  for _ in 0..3 { tab.click("Buy 10 kg, $10") }
  for _ in 0..2 { tab.click("Throw one oxblood vase") }
  expect tab.is_visible("There isn’t time for it this week.")
  expect cash(tab) == "$40" and tab.is_disabled("Buy 5 coats, $50")
}
