test "the apprentice finds good heat for the first six mugs" {
  var studio = Studio()
  pack_the_rest(edit studio)
  expect studio.kiln.load.size == 6
  expect studio.report_at(0).totals().good_pots == 6
}

test "in any week, nothing that the apprentice packs is spoiled" (seed: Int) {
  var studio = Studio()
  studio.end_week(seed)
  for offer in copy studio.week.offers { studio.accept(offer.terms.owner) }
  pack_the_rest(edit studio)
  studio.end_week(seed)
  expect studio.books[1].good_pots == studio.books[1].pots > 0
}

test "the apprentice neither moves the player's pots nor lifts them" {
  var studio = Studio()
  spot = Spot { shelf: 1, x: 385, y: 55 }
  studio.place(1, spot)
  pack_the_rest(edit studio)
  expect studio.kiln.load.get(1)?.spot == spot and studio.kiln.elevation(1) == 80
  expect studio.kiln.load.size == 6
}
