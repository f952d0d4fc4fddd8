fn ledger_of(count: Int) -> Ledger {
  var ledger = Ledger()
  for id in 0..count {
    ledger.sign(id, Terms { owner: :ines, fee: 10, compensation: 35, due: 2 })
  }

  ledger
}

fn outcomes(ledger: Ledger) -> List<Outcome> { ledger.loans.map((_, loan) => loan.outcome) }

test "a good piece is returned for its fee, and a spoiled one is paid for" {
  var ledger = ledger_of(4)
  ledger.settle(1, Map.of(Grade.all, grade => (Int(grade), grade)))
  expect outcomes(ledger) == [:compensated, :compensated, :returned, :returned]
  expect ledger.balance() == -50
}

test "an unfired piece is held until its week ends, and then paid for" {
  var ledger = ledger_of(1)
  ledger.settle(1, Map())
  expect outcomes(ledger) == [:held] and ledger.balance() == 0
  ledger.settle(2, Map())
  expect outcomes(ledger) == [:compensated] and ledger.balance() == -35
}

test "settling a piece again changes nothing" {
  var ledger = ledger_of(1)
  ledger.settle(1, Map.of_pairs([(0, Grade.fine)]))
  ledger.settle(2, Map.of_pairs([(0, Grade.waster)]))
  ledger.settle(3, Map())
  expect outcomes(ledger) == [:returned] and ledger.balance() == 10
}
