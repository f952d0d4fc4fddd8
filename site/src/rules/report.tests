import ./kiln { Spot }
import ./pots { Glaze }

const market = Market { craze: :cobalt, wanted: :bowl, fame: 1 }
const jug = Pot { form: :jug, glaze: :celadon }

fn jugs_fired_at(heats: [Int]) -> Map<Int, Fired> {
  var results = Map<Int, Fired>()
  for id, heat in heats {
    results[id] = Fired { pot: jug, spot: Spot { shelf: 0, x: 0, y: 0 }, heat }
  }

  results
}

test "two buyers take the best two jugs, the next goes at half price, and a waster is scrapped" {
  lines = market_lines(jugs_fired_at([1100, 1230, 1231, 1250]), Ledger(), market)
  expect lines.map(line => (line.id, line.fate, line.amount))
    == [(3, :sold, 68), (1, :sold, 45), (2, :half_price, 23), (0, :scrapped, 0)]
}

test "each form has its own buyers, who take its dearest pots" (
  batch: List<(Pot, i8)>,
  craze: Glaze,
  wanted: Form,
) {
  this_week = Market { craze, wanted, fame: each(1, 2) }
  var results = Map<Int, Fired>()
  for id, (pot, miss) in batch + batch {
    results[id] = Fired { pot, spot: Spot { shelf: 0, x: 0, y: 0 }, heat: pot.glaze.ideal + miss }
  }

  lines = market_lines(results, Ledger(), this_week)
  for form in Form.all {
    alike = results.values().filter(fired => fired.pot.form == form)
    prices = alike.map(fired => this_week.price(fired.pot, fired.grade())).sorted().reversed()
    var takings = 0
    for rank, price in prices {
      takings += if rank < this_week.buyers(form) { price } else { price - price / 2 }
    }

    expect lines.filter(line => line.pot.form == form).sum(line => line.amount) == takings
  }
}

test "only fine and prize pots count toward the sixty" {
  lines = market_lines(jugs_fired_at([1100, 1225, 1226, 1250]), Ledger(), market)
  expect Report { week: 1, kiln: Kiln(), drift: 0, lines }.totals().good_pots == 2
}

test "a neighbor's piece is never sold, and has a line only once it's settled" {
  var ledger = Ledger(), pots = Map<Int, Pot>()
  for id, due in [2, 2, 1, 2] {
    pots[id] = jug
    ledger.sign(id, Terms { owner: :marit, fee: 20, compensation: 70, due })
  }

  results = jugs_fired_at([1250, 1210])
  expect market_lines(results, ledger, market).is_empty()
  expect neighbor_lines(pots, results, ledger, 1).map(line => (line.id, line.fate, line.amount))
    == [(0, :returned(:marit), 20), (1, :compensated(:marit), -70), (2, :compensated(:marit), -70)]
}
