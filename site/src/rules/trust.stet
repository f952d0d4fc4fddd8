// How far each neighbor trusts the studio, and how the end of a week changes that.
import json { Json }
import ./ledger { Ledger, Neighbor }
import ./report { Line }

pub const most_trust = 10

pub type Trust = Int where 0 <= it <= most_trust

pub const first_trust: Trust = 5

// Only prizes take a neighbor's trust beyond this.
const most_without_prizes = 7

pub type Standing = wary | friendly | loyal

pub table standing_at(trust: Trust) -> Standing {
  0..=2 => :wary
  3..=7 => :friendly
  else  => :loyal
}

// The percentage by which this trust moves a fee.
pub fn fee_bonus(trust: Trust) -> Int { 10 * (trust - first_trust) }

// This is to the nearest dollar, with halves going up.
pub fn fee_at(trust: Trust, usual_fee: Int) -> Int {
  claim if usual_fee >= 0 { -5 < 10 * result - usual_fee * (5 + trust) <= 5 }
  claim if usual_fee > 0 { result > 0 }

  (usual_fee * (100 + fee_bonus(trust)) + 50) / 100
}

// How many weeks longer than usual a neighbor will wait for their pieces.
pub fn extra_weeks(trust: Trust) -> Int { Int(standing_at(trust) == :loyal) }

// A neighbor has no entry until their trust first changes.
pub type Trusts { levels: Map<Neighbor, Trust> }
pub Trusts is Json

pub fn Trusts.new() -> Trusts { Trusts { levels: Map() } }

pub fn Trusts.of(self, neighbor: Neighbor) -> Trust { @levels.get(neighbor) else first_trust }

pub fn Trusts.who_are(self, standing: Standing) -> List<Neighbor> {
  Neighbor.all.filter(neighbor => standing_at(@of(neighbor)) == standing)
}

pub table Reason | step: Int {
  compensated    | -3
  all_prizes     | 2
  returned       | 1
  time_passed    | 1
  neglected      | -1
}

pub data TrustChange { neighbor: Neighbor, from: Trust, to: Trust, reason: Reason }

// The first rule that fits this neighbor, unless it's one that changes nothing. The ledger can be
// from before `lines` were settled, since it's only read for a neighbor who has none of them.
fn reason_for(neighbor: Neighbor, trust: Trust, lines: [Line], ledger: Ledger) -> Reason? {
  if lines.any(line => line.fate == :compensated(neighbor)) { return :compensated }
  if lines.any(line => line.fate == :returned(neighbor)) {
    if lines.all(line => line.fate != :returned(neighbor) or line.fired?.grade() is some(:prize)) {
      return :all_prizes
    }

    return if trust < most_without_prizes { :returned } else { none }
  }

  match standing_at(trust) {
    :wary => :time_passed
    :loyal if not ledger.holds_piece_of(neighbor) => :neglected
    else => none
  }
}

pub fn change_for(neighbor: Neighbor, from: Trust, lines: [Line], ledger: Ledger) -> TrustChange? {
  reason = try reason_for(neighbor, from, lines, ledger)
  to = (from + reason.step).clamp(0, most_trust)
  if to == from { none } else { TrustChange { neighbor, from, to, reason } }
}

// What a week that ends with these lines does to the neighbors' trust.
pub fn Trusts.changes(self, lines: [Line], ledger: Ledger) -> List<TrustChange> {
  claim every neighbor: Neighbor { change_for(neighbor, @of(neighbor), lines, ledger) returns _ }
  claim every change in result {
    change_for(change.neighbor, @of(change.neighbor), lines, ledger) == change
  }

  claim every neighbor: Neighbor {
    result.count(change => change.neighbor == neighbor)
      == Int(change_for(neighbor, @of(neighbor), lines, ledger) is not none)
  }

  var changes = List<TrustChange>()
  for at, neighbor in Neighbor.all {
    invariant every other: Neighbor {
      Int(other) >= at or change_for(other, @of(other), lines, ledger) returns _
    }

    invariant every other: Neighbor {
      changes.count(change => change.neighbor == other)
        == Int(Int(other) < at and change_for(other, @of(other), lines, ledger) is not none)
    }

    if change_for(neighbor, @of(neighbor), lines, ledger) is some(change) { changes.push(change) }
  }

  changes
}

pub fn Trusts.after(self, changes: [TrustChange]) -> Trusts {
  claim every neighbor: Neighbor {
    if changes.any(change => change.neighbor == neighbor) {
      any change in changes {
        change.neighbor == neighbor and change.to == result.of(neighbor)
      }
    } else {
      result.of(neighbor) == @of(neighbor)
    }
  }

  var levels = copy @levels
  for change in changes { levels[change.neighbor] = change.to }
  Trusts { levels }
}

pub proof fn changes_apply_once(trust: Trusts, lines: [Line], ledger: Ledger, neighbor: Neighbor) {
  claim trust.after(trust.changes(lines, ledger)).of(neighbor)
    == (change_for(neighbor, trust.of(neighbor), lines, ledger)?.to else trust.of(neighbor))
}
