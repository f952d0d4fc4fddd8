// Whether everything on the page can be read and pressed, from the narrowest phone up.
import json
import test_tabs { BrowserTab, css, open_blank_tab }
import ./rules/studio { Studio }

with test_tabs

fn open_on(has_touch: Bool, saved: Studio) -> BrowserTab {
  tab = open_blank_tab()
  if has_touch { tab.add_touch_screen() }
  tab.resize(320, 568)
  tab.store(:local, "one-full-kiln", json.encode(saved))
  tab.visit("/")
  tab
}

test "on a touch screen 320 px wide, the title is clear of the tools, and a tap on it does nothing" {
  tab = open_on(true, Studio())
  tab.tap("Buy 10 kg, $10")
  expect not tab.overflows_horizontally(css("html, h1"))
  (title, tools) = (tab.bounding_box(css("h1")), tab.bounding_boxes(css(".tools button")))
  expect tools.size == 4
  expect tools.all(tool => title.x + title.width <= tool.x and tool.x + tool.width <= 320.0)

  // The title's last word is "Kiln".
  tab.finger_down(css("h1"), title.width - 15.0, title.height / 2.0)
  tab.finger_up()
  expect tab.texts(css("#cash")) == ["$110"]
}
