fn at(form: Form, shelf: Int, x: Int, y: Int) -> Placed {
  Placed { form, spot: Spot { shelf, x, y } }
}

test "footprints may touch but not overlap, and only matter on their own shelf" {
  var kiln = Kiln()
  kiln.place(1, at(:mug, 0, 100, 100))

  // A mug and a bowl reach 130 mm between them, which is 120 across and 50 along.
  expect kiln.place(2, at(:bowl, 0, 220, 149)) fails Misfit.overlaps
  kiln.place(2, at(:bowl, 0, 220, 150))
  kiln.place(3, at(:bowl, 1, 220, 150))
  expect kiln.load.size == 3
}

test "a pot doesn't get in its own way when it's moved" {
  var kiln = Kiln()
  kiln.place(1, at(:mug, 0, 100, 100))
  kiln.place(1, at(:mug, 0, 105, 100))
  expect kiln.load.values() == [at(:mug, 0, 105, 100)]
}

test "no pot hangs over an edge, or stands on a shelf that isn't there" {
  var kiln = Kiln()
  kiln.place(1, at(:mug, 0, 55, 55))
  kiln.place(1, at(:mug, 2, 385, 245))
  for (shelf, x, y) in [
    (0, 54, 55), (0, 55, 54), (0, 386, 55), (0, 55, 246), (3, 99, 99), (-1, 99, 99),
  ] {
    expect kiln.place(1, at(:mug, shelf, x, y)) fails Misfit.off_shelf
  }
}

test "the tallest pot sets a shelf's height, and the stack stops at the roof" {
  var kiln = Kiln()
  kiln.place(1, at(:mug, 0, 100, 100))
  kiln.place(2, at(:vase, 0, 300, 100))
  kiln.place(3, at(:teapot, 1, 100, 100))
  expect [0, 1, 2].map(shelf => kiln.headroom(shelf)) == [250, 130, 0]
  expect [0, 1, 2].map(shelf => kiln.elevation(shelf)) == [40, 330, 500]
  expect kiln.spare_height() == 0
  expect kiln.place(4, at(:plate, 2, 150, 150)) fails Misfit.too_tall

  kiln.remove(2)
  expect kiln.headroom(0) == 100 and kiln.spare_height() == 150
}

test "a tall pot takes its height with it to another shelf" {
  var kiln = Kiln()
  kiln.place(1, at(:vase, 0, 100, 100))
  expect kiln.place(2, at(:vase, 1, 100, 100)) fails Misfit.too_tall
  kiln.place(1, at(:vase, 1, 100, 100))
  expect kiln.spare_height() == 130
}

test "thinner shelves leave the pots where they are, with more room above" {
  var kiln = Kiln()
  kiln.place(1, at(:vase, 1, 100, 100))
  kiln.refit(:backyard, :cordierite)
  expect kiln.load.values() == [at(:vase, 1, 100, 100)] and kiln.spare_height() == 170
}

test "a smaller kiln keeps just the pots that still fit" {
  var kiln = Kiln()
  kiln.refit(:hill, :carbide)
  for id, placed in [
    at(:mug, 0, 600, 100), at(:vase, 0, 100, 100), at(:bowl, 4, 100, 100), at(:vase, 1, 100, 100),
    at(:mug, 2, 100, 100),
  ] {
    kiln.place(id, placed)
  }

  kiln.refit(:backyard, :fireclay)
  expect kiln.load.keys() == [1, 4] and kiln.spare_height() == 30
}
