import test_tabs { css, open_tab }

with test_tabs

test "each shelf has its own forecast, which is cooler higher up" {
  tab = open_tab("/")
  expect tab.texts(css(".corner")) == ["1291°", "1176°"]
  tab.click(css("[role=tab]", showing: "Shelf 3"))
  expect tab.texts(css(".corner")) == ["1283°", "1168°"]
}

test "the color for 1200 degrees begins where the shelf is that hot, and the key has celadon at 1250" {
  tab = open_tab("/")
  expect tab.attribute(css(`#shelf path[fill="#872f68"]`), "d")?.contains("364.0,0.0") == true
  expect tab.attribute(css(".scale .glaze-celadon"), "style")?.contains("right: 52%") == true
}
