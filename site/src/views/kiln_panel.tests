import test_tabs { css, open_tab }
import ../player { go_to, pack, pile, show_shelf }

with test_tabs

test "the side view rests each shelf on the tallest pot below it" {
  tab = open_tab("/")
  go_to(tab, "Neighbors")
  tab.click("Rent to Wren for $85")
  pack(tab, "Wren’s oxblood vase", [(65, 150)])
  pack(tab, "Honey mug", [(385, 55)])
  show_shelf(tab, 2)
  pack(tab, "Cobalt mug", [(150, 200)])

  expect tab.texts(css("#spare")) == ["3 cm to the roof"]
  expect tab.attribute(css(".level.selected"), "transform") == "translate(0 -330)"
  expect tab.attribute(css(".level.selected .ware"), "transform") == "translate(150 0)"
  expect tab.attribute(css(".level.selected + .level"), "transform") == "translate(0 -470)"

  tab.click(css(".level.selected + .level"))
  expect tab.name_of(css("#shelf")) == "Shelf 3 from above"
}

test "the side view shows what a held pot would do to the stack" {
  tab = open_tab("/")
  tab.click(pile("Honey mug"))
  tab.point_at(css("#shelf"), 200.0, 100.0)
  expect tab.texts(css("#spare")) == ["28 cm to the roof"]
  tab.hover(css("h1"))
  expect tab.texts(css("#spare")) == ["38 cm to the roof"]
}
