// Whether everything on the page can be read and pressed, from the narrowest phone up.
import test_tabs { BoundingBox, BrowserTab, css, open_tab }
import ./player {
  advice, cash, click_shelf, go_to, open_choosing_for_wrens_vase, open_phone, open_with, pack, pile,
  take_pieces,
}
import ./rules/studio { Studio, hill_kiln_with }

with test_tabs

test "the page fits a phone" {
  tab = open_tab("/")
  tab.resize(360, 740)
  expect not tab.overflows_horizontally(css("html"))
}

test "on a touch screen 320 px wide, the title is clear of the tools, and a tap on it does nothing" {
  tab = open_phone()
  tab.tap("Buy 10 kg, $10")
  expect not tab.overflows_horizontally(css("html, h1"))
  (title, tools) = (tab.bounding_box(css("h1")), tab.bounding_boxes(css(".tools button")))
  expect tools.size == 4
  expect tools.all(tool => title.x + title.width <= tool.x and tool.x + tool.width <= 320.0)

  // The title's last word is "Kiln".
  tab.finger_down(css("h1"), title.width - 15.0, title.height / 2.0)
  tab.finger_up()
  expect cash(tab) == "$110"
}

const words = ":is(h1, h2, h3, p, dt, dd, small, strong, figcaption, .name, .badge, .scale li)"
const buttons = ":is(button, select, summary)"

// These are at the narrow end of each layout.
const widths: List<Int> = [320, 345, 360, 376, 390, 430, 736, 900, 1120, 1280]

fn holds(outer: BoundingBox, inner: BoundingBox) -> Bool {
  outer.x - 1.0 <= inner.x
    and inner.x + inner.width <= outer.x + outer.width + 1.0
    and outer.y - 1.0 <= inner.y
    and inner.y + inner.height <= outer.y + outer.height + 1.0
}

// Whether one box is partly over the other, or beside it by less than `gap`.
fn clash(a: BoundingBox, b: BoundingBox, gap: F64) -> Bool {
  wider = BoundingBox {
    x: a.x - gap,
    y: a.y + 2.0,
    width: a.width + 2.0 * gap,
    height: a.height - 4.0,
  }

  wider.overlaps(b) and not holds(a, b) and not holds(b, a)
}

fn expect_all_apart(tab: BrowserTab, within: Str) {
  for width in widths {
    tab.resize(width, 4000)
    expect (width, tab.overflows_horizontally(css("html, {within} {words}"))) == (width, false)

    // A pile's lines are centered in boxes as wide as the pile, which touch the next pile's.
    texts = tab.bounding_boxes(css("{within} {words}:not(.pile *)"))
    controls = tab.bounding_boxes(css("{within} {buttons}"))
    for text in texts {
      expect (width, text, texts.filter(other => clash(text, other, 1.0))) == (width, text, [])
      expect (width, text, controls.filter(other => clash(text, other, -0.5))) == (width, text, [])
    }
  }
}

test "at any width, by touch or mouse, no words run into a button or other words" {
  set_time_limit(120s)
  saved = if each(false, true) { hill_kiln_with(80) } else { Studio() }
  tab = if each(true, false) { open_phone(saved: saved) } else { open_with(saved) }
  tab.resize(320, 568)
  for corner in ["Wheel", "Upgrades", "Neighbors"] {
    go_to(tab, corner)
    expect_all_apart(tab, ".studio")
  }

  for button in [css(".offer:first-child button"), css(".piles > :first-child .pile")] {
    tab.click(button)
  }

  expect_all_apart(tab, ".studio")
  for button in ["How to play", "The books", css("#forecast > button")] {
    tab.click(button)
    expect_all_apart(tab, "dialog[open]")
    tab.press("escape")
  }
}

test "the buttons and the bench stay put under the longest sentences, at any width" {
  tab = open_tab("/")
  tab.resize(each(320, 430, 1125, 1280), 800)
  pack(tab, "Honey mug", [(385, 55)])
  take_pieces(tab, "Inés", 1)
  height = tab.bounding_box(css(".hand-bar")).height
  tab.click(pile("Inés’s celadon bowl"))
  tab.point_at(css("#shelf"), 100.0, 225.0)
  expect advice(tab).ends_with("the fire may drift enough to spoil it.")
  expect tab.bounding_box(css(".hand-bar")).height == height
  tab.click("Swap")
  click_shelf(tab, 385, 55)
  expect advice(tab).contains("Can’t swap") and tab.bounding_box(css(".hand-bar")).height == height
  expect tab.bounding_box("Swap").y == tab.bounding_box("Back to the bench").y
  expect not tab.overflows_horizontally(css("html"))
}

fn bar_height_at(tab: BrowserTab, width: Int) -> F64 {
  tab.resize(width, 800)
  tab.bounding_box(css(".hand-bar")).height
}

test "at any width, a refused swap and its warning don't make the line under the shelf taller" {
  set_time_limit(120s)
  tab = open_choosing_for_wrens_vase([(1, 55, 55), (3, 300, 150)])
  tab.press_in(css(`.standing[aria-label^="Honey"]`), "enter")
  expect advice(tab).contains("Can’t swap") and advice(tab).contains("may move this shelf")
  many_widths = List.filled_by(56, step => 320 + 20 * step)
  heights = many_widths.map(width => bar_height_at(tab, width))
  tab.press("escape")
  for at, width in many_widths {
    expect (width, bar_height_at(tab, width)) == (width, heights[at])
  }
}
