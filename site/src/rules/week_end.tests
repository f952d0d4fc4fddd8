test "one mug burns as much wood as six" {
  mugs = each(1, 6)
  var studio = Studio()
  for id in 1..=mugs {
    studio.place(id, Spot { shelf: id % 3, x: 60 + id / 4 * 200, y: 60 })
  }

  studio.end_week(1)
  expect studio.books[0].wood == -150 and studio.books[0].pots == mugs
  expect studio.pots.size == 6 - mugs
}

test "a firing sells the studio's pots and settles the neighbors' pieces that are fired or due" {
  var studio = Studio()
  studio.accept(:ines, 3)
  studio.accept(:tomo, 4)
  studio.place(1, Spot { shelf: 0, x: 385, y: 55 })
  studio.place(7, Spot { shelf: 0, x: 190, y: 200 })
  studio.place(8, Spot { shelf: 0, x: 100, y: 75 })
  studio.end_week(1)

  // The honey mug is a prize. Of Inés's bowls one is a prize, one burned, and one was left out.
  lines = studio.last_report?.lines else panic("no report")
  expect lines.map(line => (line.id, line.fired?.heat, line.amount))
    == [(1, some(1198), 18), (7, some(1239), 18), (8, some(1308), -35), (9, none, -35)]
  expect studio.cash() == 120 + 18 + 18 - 70 - 150
  expect studio.pots.keys() == [2, 3, 4, 5, 6, 10, 11, 12, 13]
}

test "a week with no firing burns no wood and earns wages, but the neighbors won't wait" {
  var studio = Studio()
  studio.accept(:tomo, 4)
  studio.throw(Pot { form: :jug, glaze: :cobalt })
  var cash = List<Int>()
  for _ in 0..3 {
    studio.end_week(1)
    cash.push(studio.cash())
  }

  expect cash == [160, 160 + 40 - 4 * 30, 120]
  expect studio.pots.size == 7 and studio.hours_left() == 14
}
