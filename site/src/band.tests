// The lit band, played on the page.
import test_tabs { BrowserTab, css, open_tab }
import ./player {
  advice, click_shelf, open_choosing_for_wrens_vase, open_with, pack, pile, show_shelf, take_pieces,
}
import ./rules/equipment { Chamber, Shelving }
import ./rules/heat { forecast }
import ./rules/kiln { Spot }
import ./rules/moves { Move, make_move }
import ./rules/studio { Equipment, Studio, careless_studio }

with test_tabs

const choose = "Choose a packed pot to swap it with, on any shelf."
const may_move = "A swap may move this shelf, and change its heat."

fn is_band_lit(tab: BrowserTab) -> Bool { tab.count(css(".not-prize, .not-fine")) > 0 }

// Along the back wall, clear of both spots, the bottom shelf is at 1291 - x / 4 degrees.
test "the lit band ends where the held glaze drops a grade, on its hot side and its cool one" {
  (title, prize_edge, fine_edge) = each(("Honey mug", 372, 300), ("Cobalt mug", 300, 356))
  tab = open_tab("/")
  tab.click(pile(title))
  expect tab.attribute(css(".not-prize"), "d")?.contains("{prize_edge}.0,0.0") == true
  expect tab.attribute(css(".not-fine"), "d")?.contains("{fine_edge}.0,0.0") == true
}

test "no band is lit on a shelf that a swap would lower, and the line says why" {
  tab = open_tab("/")
  for button in [css(".choice", showing: "Vase"), css(".choice", showing: "Tenmoku")] {
    tab.click(button)
  }

  for button in ["Buy 5 coats, $30", "Throw one tenmoku vase"] { tab.click(button) }
  pack(tab, "Tenmoku vase", [(170, 150)])
  take_pieces(tab, "Inés", 3)
  show_shelf(tab, 2)
  pack(tab, "Inés’s celadon bowl", [(110, 75)])
  show_shelf(tab, 1)
  click_shelf(tab, 170, 150)
  tab.click("Swap")
  show_shelf(tab, 2)
  expect not is_band_lit(tab) and advice(tab) == "Tenmoku vase, best at 1270°. {choose} {may_move}"
  show_shelf(tab, 1)
  expect is_band_lit(tab) and advice(tab).ends_with(choose)

  show_shelf(tab, 2)
  click_shelf(tab, 110, 75)
  expect tab.texts(css(".standing .heat")) == ["1293°"]
  show_shelf(tab, 1)
  expect tab.texts(css(".standing .heat")) == ["1268°"]
}

test "the band is lit for a swap of two mugs, which moves no shelf" {
  tab = open_tab("/")
  pack(tab, "Honey mug", [(385, 55)])
  show_shelf(tab, 2)
  pack(tab, "Cobalt mug", [(205, 195)])
  show_shelf(tab, 1)
  click_shelf(tab, 385, 55)
  tab.click("Swap")
  show_shelf(tab, 2)
  expect is_band_lit(tab) and advice(tab) == "Honey mug, best at 1180°. {choose}"
}

// The honey mug stands too near a corner for a vase.
test "a swap that would be refused doesn't put the band out" {
  tab = open_choosing_for_wrens_vase([(1, 55, 55)])
  expect is_band_lit(tab) and advice(tab).ends_with(choose)
}

test "after a refusal, the line still warns that another swap may move the shelf" {
  tab = open_choosing_for_wrens_vase([(1, 55, 55), (3, 300, 150)])
  tab.press_in(css(`.standing[aria-label^="Honey"]`), "enter")
  expect advice(tab).ends_with("hang over the edge. Choose another. {may_move}")
}

// The band's shade is drawn in strips and in parts of 20 mm cells. This has each cell that it
// touches.
fn shaded_cells(path: Str) -> Set<(Int, Int)> {
  var cells = Set<(Int, Int)>()
  for piece in path.split('M') {
    numbers = piece
      .replace("H", " ")
      .replace("v", " ")
      .replace(",", " ")
      .replace("Z", "")
      .split(' ')
      .list()
      .filter_map(word => word.to_float()?.to_int())
    if piece.has('H') {
      for x in numbers[0]..numbers[2] by 20 { cells.add((x / 20, numbers[1] / 20)) }
    } else if not numbers.is_empty() {
      points = numbers.chunks(2).list()
      cells.add(
        (points.sum(it => it[0]) / points.size / 20, points.sum(it => it[1]) / points.size / 20)
      )
    }
  }

  cells
}

// The middle of each cell of this shelf that's wholly lit.
fn lit_spots(tab: BrowserTab, chamber: Chamber, shelf: Int) -> List<Spot> {
  if not is_band_lit(tab) { return [] }
  shaded = shaded_cells(tab.attribute(css(".not-prize"), "d") else "")
  var spots = List<Spot>()
  for x in 10..chamber.width by 20 {
    for y in 10..chamber.depth by 20 {
      if not shaded.has((x / 20, y / 20)) { spots.push(Spot { shelf, x, y }) }
    }
  }

  spots
}

// Whether the pot would be a prize at each of these spots, in the kiln as this move leaves it.
fn are_prizes_after(before: Studio, move: Move, id: Int, spots: [Spot]) -> Bool {
  var studio = copy before
  not make_move(edit studio, move) or spots.all(spot => {
    heat = forecast(studio.kiln, studio.burner, studio.week.draft, spot)
    studio.pots[id].glaze.grade_at(heat) == :prize
  })
}

test "however a pot is brought to a shelf, what's well inside its lit band is forecast a prize" {
  set_time_limit(120s)
  (is_swap, seed) = (each(false, true), each(0..6))
  (chamber, shelving) = (Chamber.all[seed % 2], Shelving.all[seed % 3])
  studio = careless_studio(Equipment { chamber, shelving, burner: :hearth, crew: :alone }, seed)
  tab = open_with(studio)
  var lit = 0
  for id, placed in studio.kiln.load {
    show_shelf(tab, placed.spot.shelf + 1)
    tab.press_in(
      css(".standing[transform=\"translate({placed.spot.x} {placed.spot.y})\"]"),
      "enter",
    )

    // A finger doesn't hover, so nothing is aimed at until it taps.
    if is_swap { tab.click("Swap") } else { tab.fire_event(css("#shelf"), "pointerleave") }
    for shelf in 0..shelving.count {
      show_shelf(tab, shelf + 1)
      spots = lit_spots(tab, chamber, shelf)
      lit += spots.size
      if is_swap {
        for other, there in studio.kiln.load {
          expect there.spot.shelf != shelf or are_prizes_after(studio, :swap(id, other), id, spots)
        }
      } else {
        expect is_band_lit(tab)
        expect spots.all(spot => are_prizes_after(studio, :place(id, spot), id, [spot]))
      }
    }

    tab.press("escape")
  }

  expect lit > 0
}
