// Whole games, played by a careless player and by a steady one.
import json
import ./ledger { Terms }
import ./pots { Form }

type Small = Int where 0 <= it <= 20

type Step =
  | rent(Neighbor)
  | throw(Form)
  | stand(pick: Small, shelf: Small, x: Small, y: Small)
  | unpack
  | end_week

fn as_move(studio: Studio, step: Step) -> Move? {
  match step {
    :rent(owner) => :accept(owner)
    :throw(form) => :throw(Pot { form, glaze: :cobalt })
    :stand(pick, shelf, x, y) => {
      id = try studio.pots.keys().reversed().get(pick % 8)
      :place(id, Spot { shelf: shelf % 3, x: 105 + 12 * x, y: 105 + 5 * y })
    }
    :unpack => :unpack
    :end_week => none
  }
}

// Ends a week as the neighbors see it. They tick off each piece that the report names, and check
// its price against what they were promised.
fn end_and_audit(edit studio: Studio, edit owed: Map<Int, Terms>, seed: Int) {
  cash_before = studio.cash()
  studio.end_week(seed)
  report = studio.last_report else panic("A week that ends has a report.")
  expect studio.cash() == cash_before + report.totals().profit()
  for line in report.lines {
    terms = owed.swap_remove(line.id)
    match line.fate {
      :returned(owner) => expect terms?.owner == owner and terms?.fee == line.amount
      :compensated(owner) => expect terms?.owner == owner and terms?.compensation == -line.amount
      else => expect terms is none
    }
  }

  expect owed.all((_, terms) => terms.due > report.week)
}

test "however carelessly it's played, each piece is reported and paid for once" (
  steps: List<Step>,
  seed: u32,
) {
  var studio = Studio(), owed = Map<Int, Terms>()
  for step in steps + [Step.end_week, Step.end_week] {
    before = copy studio
    if as_move(studio, step) is some(move) { _ = make_move(edit studio, move) }
    if step is :end_week {
      end_and_audit(edit studio, edit owed, seed + before.week.number)
    }

    if step is :rent(owner)
        and before.week.offers.first_where(it => it.terms.owner == owner) is some(offer) {
      brought = studio.pots.keys().filter(id => not before.pots.has(id))
      expect brought.size == offer.count
      for id in brought { owed[id] = offer.terms }
    }
  }

  expect owed.is_empty()
  expect json.try_decode<Studio>(json.encode(studio)) == studio
}

// Buys what upgrades it can afford, and then takes in and throws whatever the apprentice can pack.
pub fn play_steadily(edit studio: Studio) {
  for upgrade in studio.upgrades().reversed() {
    if studio.cash() >= upgrade.price() + 100 * studio.kiln.chamber.fame { studio.upgrade(upgrade) }
  }

  for offer in copy studio.week.offers {
    if offer.pot.form.height <= 130 { keep_if_it_packs(edit studio, [:accept(offer.terms.owner)]) }
  }

  for form in [Form.teapot, :bowl, :mug] {
    // Teapots pay well, but sixty pots only fit if they're small.
    if form == :teapot and studio.upgrades().is_empty() { continue }
    for turn in 0..studio.week.market.buyers(form) * (if form == :mug { 3 } else { 1 }) {
      keep_if_it_packs(edit studio, moves_to_make(studio, Pot {
        form,
        glaze: Glaze.all[5 - turn % 5],
      }))
    }
  }
}

fn moves_to_make(studio: Studio, pot: Pot) -> List<Move> {
  var moves = List<Move>()
  if studio.clay < pot.form.clay { moves.push(:buy_clay) }
  if studio.coats_of(pot.glaze) == 0 { moves.push(:buy_glaze(pot.glaze)) }
  moves + [Move.throw(pot)]
}

fn keep_if_it_packs(edit studio: Studio, moves: List<Move>) {
  var trial = copy studio
  for move in moves {
    if not make_move(edit trial, move) { return }
  }

  pack_the_rest(edit trial)
  if trial.kiln.load.size - studio.kiln.load.size >= trial.pots.size - studio.pots.size {
    studio = trial
  }
}

test "a steady player fills a kiln within half a year, though not in the first two months" {
  set_time_limit(120s)
  seed = each(100, 200)
  var studio = Studio()
  while studio.week.number <= 26 and not studio.books.any(totals => totals.is_full_kiln()) {
    play_steadily(edit studio)
    studio.end_week(seed + studio.week.number)
  }

  expect 9 < studio.week.number <= 26
}
