import test_tabs { css, open_tab }

with test_tabs

test "a new game has six mugs on the bench and $120" {
  tab = open_tab("/")
  expect tab.texts(css("#week, #cash")) == ["1", "$120"]
  expect tab.texts(css(".pile .name")) == ["Celadon mug", "Cobalt mug", "Honey mug"]
  expect tab.texts(css(".pile .count")) == ["×2", "×2", "×2"]
}

test "each shelf has its own forecast, which is cooler higher up" {
  tab = open_tab("/")
  expect tab.texts(css(".corner")) == ["1291°", "1176°"]
  tab.click(css("[role=tab]", showing: "Shelf 3"))
  expect tab.texts(css(".corner")) == ["1283°", "1168°"]
}
