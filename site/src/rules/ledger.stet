// The record of every piece that a neighbor has ever left to be fired, and of how it was settled.
import json { Json }
import ./pots { Form, Glaze, Grade }
import ./trust { Trusts, extra_weeks }

// Each neighbor mostly brings their favorite form and glaze.
pub table Neighbor | label: Str | form: Form | glaze: Glaze {
  ines             | "Inés"     | :bowl      | :celadon
  tomo             | "Tomo"     | :mug       | :tenmoku
  wren             | "Wren"     | :vase      | :oxblood
  abe              | "Abe"      | :plate     | :cobalt
  marit            | "Marit"    | :jug       | :tenmoku
  kofi             | "Kofi"     | :teapot    | :oxblood
}

// What's agreed for one piece. It has to be fired by the end of the week `due`.
pub data Terms { owner: Neighbor, fee: Int, compensation: Int, due: Int }

pub type Outcome = held | returned | compensated
pub data Loan { terms: Terms, outcome: Outcome }

// Loans are kept under their pots' ids. No money is stored for them: it's read from each loan's one
// outcome, so there's no way to pay for a piece twice, or both to return it and to pay for it.
pub type Ledger { pub readonly loans: Map<Int, Loan> }
pub Ledger is Json

pub fn Ledger.new() -> Ledger { Ledger { loans: Map() } }

pub fn Terms.has_prices(self) -> Bool { @fee > 0 and @compensation > 0 }

// Whether the piece is due in `week` or the next, or in the one after that if its owner is loyal.
pub fn Terms.is_due_soon(self, week: Int, trust: Trusts) -> Bool {
  claim result == (week <= @due <= week + if trust.of(@owner) >= 8 { 2 } else { 1 })

  // Studio's claims call this on whatever numbers a save has, so it mustn't overflow for any Int.
  0 <= i128(@due) - week <= 1 + extra_weeks(trust.of(@owner))
}

// The agreement: the fee comes in if the piece is returned, the compensation goes out if it's lost,
// and nothing is paid before then.
pub spec fn Loan.as_agreed(self) -> Int {
  (if @outcome == :returned { @terms.fee } else { 0 })
    - (if @outcome == :compensated { @terms.compensation } else { 0 })
}

pub spec fn Ledger.as_agreed(self) -> Int {
  @loans.entry_list().sum(entry => entry.value.as_agreed())
}

// What the studio has gained from this loan, which is negative for compensation.
pub fn Loan.payment(self) -> Int {
  claim result == @as_agreed()

  match @outcome {
    :held => 0
    :returned => @terms.fee
    :compensated => -@terms.compensation
  }
}

// The loan as it stands when `week` ends. `grade` is none if its piece wasn't fired in that week.
pub fn Loan.after(self, week: Int, grade: Grade?) -> Loan {
  claim result.terms == @terms
  claim if @outcome != :held { result == self }
  claim if @outcome == :held {
    (result.outcome == :returned) == (grade is some(:fine | :prize))
  }

  claim if @outcome == :held {
    (result.outcome == :held) == (grade is none and week < @terms.due)
  }

  if @outcome != :held { return self }
  outcome: Outcome = match grade {
    some(fired) => if fired.is_good() { :returned } else { :compensated }
    none => if week < @terms.due { :held } else { :compensated }
  }

  Loan { ..self, outcome }
}

// All the fees so far, less all the compensation.
pub fn Ledger.balance(self) -> Int {
  claim result == @as_agreed()

  @loans.values().sum(loan => loan.payment())
}

pub fn Ledger.terms(self, id: Int) -> Terms? { @loans.get(id)?.terms }

pub fn Ledger.holds_piece_of(self, owner: Neighbor) -> Bool {
  @loans.any((_, loan) => loan.outcome == :held and loan.terms.owner == owner)
}

// Whether this is a neighbor's piece that has to be settled when `week` ends.
pub spec fn Ledger.falls_due(self, id: Int, week: Int, is_fired: Bool) -> Bool {
  @loans.get(id) is some(loan) and loan.outcome == :held and (is_fired or loan.terms.due <= week)
}

pub fn Ledger.sign(edit self, id: Int, terms: Terms) {
  proved require not @loans.has(id)
  claim @loans.get(id) == Loan { terms, outcome: :held }
  claim every other: Int { other == id or @loans.get(other) == (old @loans).get(other) }
  claim @as_agreed() == (old self).as_agreed()

  @loans[id] = Loan { terms, outcome: :held }
}

// What the balance will be once `week` has been settled.
pub spec fn Ledger.balance_after(self, week: Int, grades: Map<Int, Grade>) -> Int {
  @loans.entry_list().sum(entry => entry.value.after(week, grades.get(entry.key)).as_agreed())
}

// `grades` has every pot that was fired in this week.
pub fn Ledger.settle(edit self, week: Int, grades: Map<Int, Grade>) {
  claim every id: Int { @loans.has(id) == (old @loans).has(id) }
  claim every id, loan in old @loans { @loans.get(id) == loan.after(week, grades.get(id)) }
  claim @as_agreed() == (old self).balance_after(week, grades)

  for id, edit loan in @loans { loan = loan.after(week, grades.get(id)) }
}
