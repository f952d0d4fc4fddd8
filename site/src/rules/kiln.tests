fn at(form: Form, shelf: Int, x: Int, y: Int) -> Placed {
  Placed { form, spot: Spot { shelf, x, y } }
}

test "footprints may touch but not overlap, and only matter on their own shelf" {
  var kiln = Kiln()
  kiln.place(1, at(:mug, 0, 100, 100))

  // A mug and a bowl reach 130 mm between them, which is 120 across and 50 along.
  expect kiln.place(2, at(:bowl, 0, 220, 149)) fails Misfit.overlaps
  kiln.place(2, at(:bowl, 0, 220, 150))
  kiln.place(3, at(:bowl, 1, 220, 150))
  expect kiln.load.size == 3
}

test "a pot doesn't get in its own way when it's moved" {
  var kiln = Kiln()
  kiln.place(1, at(:mug, 0, 100, 100))
  kiln.place(1, at(:mug, 0, 105, 100))
  expect kiln.load.values() == [at(:mug, 0, 105, 100)]
}

test "no pot hangs over an edge, or stands on a shelf that isn't there" {
  var kiln = Kiln()
  kiln.place(1, at(:mug, 0, 55, 55))
  kiln.place(1, at(:mug, 2, 385, 245))
  for (shelf, x, y) in [
    (0, 54, 55), (0, 55, 54), (0, 386, 55), (0, 55, 246), (3, 99, 99), (-1, 99, 99),
  ] {
    expect kiln.place(1, at(:mug, shelf, x, y)) fails Misfit.off_shelf
  }
}

test "the tallest pot sets a shelf's height, and the stack stops at the roof" {
  var kiln = Kiln()
  kiln.place(1, at(:mug, 0, 100, 100))
  kiln.place(2, at(:vase, 0, 300, 100))
  kiln.place(3, at(:teapot, 1, 100, 100))
  expect [0, 1, 2].map(shelf => kiln.headroom(shelf)) == [250, 130, 0]
  expect [0, 1, 2].map(shelf => kiln.elevation(shelf)) == [40, 330, 500]
  expect kiln.spare_height() == 0
  expect kiln.place(4, at(:plate, 2, 150, 150)) fails Misfit.too_tall

  kiln.remove(2)
  expect kiln.headroom(0) == 100 and kiln.spare_height() == 150
}

test "a tall pot takes its height with it to another shelf" {
  var kiln = Kiln()
  kiln.place(1, at(:vase, 0, 100, 100))
  expect kiln.place(2, at(:vase, 1, 100, 100)) fails Misfit.too_tall
  kiln.place(1, at(:vase, 1, 100, 100))
  expect kiln.spare_height() == 130
}

fn kiln_with(load: [Placed]) -> Kiln {
  var kiln = Kiln()
  for id, placed in load { kiln.place(id, placed) }
  kiln
}

test "a mug and a bowl that touch can trade places" {
  var kiln = kiln_with([at(:mug, 0, 100, 100), at(:bowl, 0, 230, 100)])
  kiln.swap(0, :mug, 1)
  expect [kiln.load[0], kiln.load[1]] == [at(:mug, 0, 230, 100), at(:bowl, 0, 100, 100)]
}

test "two pots whose stack is at the roof can trade places, though neither could move first" {
  var kiln = kiln_with([at(:vase, 0, 100, 100), at(:teapot, 1, 300, 200)])
  expect kiln.spare_height() == 0
  kiln.swap(0, :vase, 1)
  expect [kiln.load[0], kiln.load[1]] == [at(:vase, 1, 300, 200), at(:teapot, 0, 100, 100)]
}

test "a pot from outside takes the room and the height of the one that it sends out" {
  var kiln = kiln_with([at(:vase, 0, 100, 100), at(:teapot, 1, 100, 100)])
  kiln.swap(2, :jug, 0)
  expect kiln.load.keys().sorted() == [1, 2] and kiln.load[2] == at(:jug, 0, 100, 100)
}

test "a swap is refused if either pot wouldn't fit, and then neither moves" {
  before = kiln_with([
    at(:mug, 0, 55, 55),
    at(:mug, 0, 200, 215),
    at(:mug, 0, 320, 215),
    at(:vase, 1, 100, 100),
    at(:jug, 1, 300, 100),
    at(:bowl, 0, 300, 75),
  ])
  (first, second, misfit) = each((0, 5, Misfit.off_shelf), (1, 5, :overlaps), (2, 4, :too_tall))
  (id, other) = each((first, second), (second, first))
  var kiln = copy before
  expect kiln.swap_misfit(id, before.load[id].form, other) == misfit
  expect kiln.swap(id, before.load[id].form, other) fails _
  expect kiln == before
}

test "thinner shelves leave the pots where they are, with more room above" {
  var kiln = Kiln()
  kiln.place(1, at(:vase, 1, 100, 100))
  kiln.refit(:backyard, :cordierite)
  expect kiln.load.values() == [at(:vase, 1, 100, 100)] and kiln.spare_height() == 170
}

test "a smaller kiln keeps just the pots that still fit" {
  var kiln = Kiln()
  kiln.refit(:hill, :carbide)
  for id, placed in [
    at(:mug, 0, 600, 100), at(:vase, 0, 100, 100), at(:bowl, 4, 100, 100), at(:vase, 1, 100, 100),
    at(:mug, 2, 100, 100),
  ] {
    kiln.place(id, placed)
  }

  kiln.refit(:backyard, :fireclay)
  expect kiln.load.keys() == [1, 4] and kiln.spare_height() == 30
}
