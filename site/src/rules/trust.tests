import random
import ./apprentice { pack_the_rest }
import ./kiln { Spot }
import ./pots { Grade }
import ./studio { Equipment, Studio, studio_with, with_trust }

// `levels` are those of Inés, Tomo, Wren, Abe, Marit and Kofi.
pub fn trusts_at(levels: [Trust]) -> Trusts {
  Trusts { levels: Map.of(Neighbor.all, neighbor => (neighbor, levels[Int(neighbor)])) }
}

// Where on shelf 1 a tenmoku mug gets each grade, in the first week's real firing.
table places_for(grade: Grade) -> List<(Int, Int)> {
  :prize  => [(80, 245), (190, 55)]
  :fine   => [(220, 55)]
  :second => [(220, 155)]
  :waster => [(385, 245), (385, 55)]
}

// Tomo's trust after a first week in which his mugs got these grades, and `waiting` more stayed
// out.
fn trust_after(trust: Trust, grades: List<Grade>, waiting: Int) -> Int {
  var studio = with_trust(Studio(), [5, trust, 5, 5, 5, 5])
  for _ in 0..grades.size + waiting { studio.accept(:tomo, 1) }
  for at, grade in grades {
    (x, y) = places_for(grade)[grades[..at].count(other => other == grade)]
    studio.place(7 + at, Spot { shelf: 0, x, y })
  }

  studio.end_week(1)
  expect studio.last_report?.lines.filter_map(line => line.fired?.grade()) == grades
  studio.trust.of(:tomo)
}

test trust_after {
  5, [:second], 0                  => 2
  5, [:waster, :waster], 0         => 2
  10, [:prize, :prize, :waster], 1 => 7
  2, [:waster], 0                  => 0
  0, [:waster], 0                  => 0
  0, [:prize], 0                   => 2
  7, [:prize, :prize], 2           => 9
  9, [:prize], 0                   => 10
  10, [:prize], 0                  => 10
  2, [:fine], 0                    => 3
  6, [:prize, :fine], 0            => 7
  7, [:fine, :prize], 0            => 7
  8, [:fine], 0                    => 8
  0, [], 0                         => 1
  2, [], 1                         => 3
  3, [], 0                         => 3
  7, [], 0                         => 7
  8, [], 0                         => 7
  10, [], 0                        => 9
  8, [], 1                         => 8
}

// The six rules, as a neighbor would work them out from the ledger and their pieces' grades.
fn plain_trust(before: Studio, after: Studio, neighbor: Neighbor) -> (Int, Reason?) {
  report = after.last_report else panic("No week has ended.")
  var lost = 0, prizes = 0, fine = 0, held = 0
  for id, loan in after.ledger.loans {
    if loan.terms.owner != neighbor or before.ledger.loans[id].outcome != :held { continue }
    grade = report.lines.first_where(line => line.id == id)?.fired?.grade()
    match loan.outcome {
      :held => held += 1
      :compensated => lost += 1
      :returned => if grade is some(:prize) { prizes += 1 } else { fine += 1 }
    }
  }

  trust = before.trust.of(neighbor)
  if lost > 0 { return (max(0, trust - 3), :compensated) }
  if prizes > 0 and fine == 0 { return (min(10, trust + 2), :all_prizes) }
  if fine > 0 {
    return (if trust < 7 { trust + 1 } else { trust }, :returned)
  }

  if trust <= 2 { return (trust + 1, :time_passed) }
  if trust >= 8 and held == 0 { return (trust - 1, :neglected) }
  (trust, none)
}

test "week after week, trust follows the six rules, and the report has just its changes" (
  equipment: Equipment,
  levels: [Trust; 6],
  seed: Int,
) {
  var rng = random.new(seed), studio = with_trust(studio_with(equipment, 0), levels)
  for _ in 0..5 {
    for offer in copy studio.week.offers {
      if rng.chance(0.7) {
        studio.accept(offer.terms.owner, rng.between(1, offer.count))
      }
    }

    if rng.chance(0.7) { pack_the_rest(edit studio) }
    before = copy studio
    studio.end_week(rng.below(1_000_000))
    var changes = List<TrustChange>()
    for neighbor in Neighbor.all {
      from = before.trust.of(neighbor)
      (to, rule) = plain_trust(before, studio, neighbor)
      expect studio.trust.of(neighbor) == to
      if to != from and rule is some(reason) {
        changes.push(TrustChange { neighbor, from, to, reason })
      }
    }

    expect studio.last_report?.trust_changes == changes
  }
}

test "a fee moves by a tenth for each point, and halves go up" {
  expect [3, 4, 5, 8, 10].map(trust => fee_at(trust, 15)) == [12, 14, 15, 20, 23]
  expect [3, 4, 6, 7].map(trust => fee_at(trust, 17)) == [14, 15, 19, 20]
}
