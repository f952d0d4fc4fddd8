import json
import ./kiln { Spot }
import ./report { Line }
import ./studio { Equipment, careless_studio, with_luck }

fn compensated_at(studio: Studio, drift: Int) -> List<Line> {
  studio.report_at(drift).lines.filter(line => line.fate is :compensated(_))
}

test "a warning has just the pieces that some drift would make the player pay for" (
  equipment: Equipment,
  seed: Int,
) {
  studio = careless_studio(equipment, seed)
  var payable = Map<Int, Line>()
  for drift in -equipment.burner.drift..=equipment.burner.drift {
    for line in compensated_at(studio, drift) { payable[line.id] = line }
  }

  as_forecast = compensated_at(studio, 0).map(line => line.id)
  var counts = Map<Concern, Int>()
  for id, line in payable {
    :compensated(owner) = line.fate else panic("Only compensated pieces were kept.")
    shelf = line.fired?.spot.shelf
    trouble: Trouble = if shelf is none {
      :left_out
    } else if as_forecast.has(id) {
      :spoiled
    } else {
      :at_risk
    }

    counts.increment(Concern { owner, pot: line.pot, shelf, trouble, compensation: -line.amount })
  }

  owed = -studio.report_at(0).totals().compensation
  most = payable.values().sum(line => -line.amount)
  expect Warning(studio) == Warning { counts, owed, at_risk: most - owed }
}

test "a warning is the same whichever way the fire will really drift" (
  equipment: Equipment,
  seed: Int,
) {
  studio = careless_studio(equipment, seed)
  luck = each(-100, 100)
  other = with_luck(studio, luck)
  expect other.week.draft.luck == luck and Warning(other) == Warning(studio)
  expect Warning(other).lines() == Warning(studio).lines()
}

test "pieces that differ only in their rent and their week share a line" {
  var studio = Studio()
  studio.accept(:tomo, 4)
  for (id, y) in [(7, 55), (8, 245)] { studio.place(id, Spot { shelf: 0, x: 385, y }) }
  saved = json.encode(studio)
  (start, rest) = saved.cut_text(`"fee":16,"compensation":30,"due":2`)
  edited = start + `"fee":15,"compensation":30,"due":1` + (rest else panic("Tomo has no terms."))
  expect Warning(json.decode<Studio>(edited)).counts.values() == [2]
}

fn spoiled_at(studio: Studio, drifts: [Int]) -> List<Int> {
  lines = drifts.flat_map(drift => studio.report_at(drift).lines)
  lines.filter(line => line.fired?.grade() is some(:second | :waster)).map(line => line.id)
}

test "an upgrade harms the pots that it newly spoils, or that a drift newly could" (
  equipment: Equipment,
  seed: Int,
) {
  before = careless_studio(equipment, seed)
  for upgrade in before.upgrades() {
    var after = copy before, harmed = Set<Int>()
    after.upgrade(upgrade)
    (wide, narrow) = (before.burner.drift, after.burner.drift)
    for (was, now) in [
      (spoiled_at(before, [0]), spoiled_at(after, [0])),
      (spoiled_at(before, [-wide, wide]), spoiled_at(after, [-narrow, narrow])),
    ] {
      for id in now.filter(it => not was.has(it)) { harmed.add(id) }
    }

    neighbors = before.ledger.loans.count((id, _) => harmed.has(id))
    expect Harm(before, after) == Harm { pots: harmed.size, neighbors }
  }
}
