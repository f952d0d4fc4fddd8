import ./kiln { Spot }

test "a pile has only pots that are outside the kiln and have the same owner" {
  var studio = Studio()
  studio.accept(:tomo, 4)
  studio.buy_glaze(:tenmoku)
  studio.throw(Pot { form: :mug, glaze: :tenmoku })
  studio.place(3, Spot { shelf: 0, x: 100, y: 100 })
  expect piles(studio).map(pile => pile.ids) == [[7, 8, 9, 10], [11], [5, 6], [4], [1, 2]]
}
