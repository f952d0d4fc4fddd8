// Whole games, played by a careless player and by a steady one.
import json
import ./ledger { Terms }
import ./pots { Form }
import ./saves { studio_in }
import ./studio { Equipment, careless_studio, studio_with, studio_with_cash, with_trust }
import ./trust { Trust }
import ./week { Offer }

pub type Small = Int where 0 <= it <= 20

// What a careless player might do next. `as_moves` fits it to the game, as any number of moves.
pub type Choice =
  | rent(Neighbor)
  | rent_some(owner: Neighbor, count: Small)
  | throw(Form)
  | buy_and_throw(Pot)
  | upgrade(pick: Small)
  | stand(pick: Small, shelf: Small, x: Small, y: Small)
  | swap(pick: Small, other: Small)
  | take_out(pick: Small)
  | ask_apprentice
  | unpack
  | end_week

fn offer_from(studio: Studio, owner: Neighbor) -> Offer? {
  studio.week.offers.first_where(offer => offer.terms.owner == owner)
}

pub fn as_moves(studio: Studio, choice: Choice) -> List<Move> {
  kiln = studio.kiln
  match choice {
    :rent(owner) => [:accept(owner, offer_from(studio, owner)?.count else 1)]
    :rent_some(owner, count) => [:accept(owner, count % 5)]
    :throw(form) => [:throw(Pot { form, glaze: :cobalt })]
    :buy_and_throw(pot) => moves_to_make(studio, pot)
    :upgrade(pick) => [:upgrade(studio.upgrades().get(pick % 4) else return [])]
    :stand(pick, shelf, x, y) => {
      id = studio.pots.keys().reversed().get(pick % 8) else return []
      spot = Spot {
        shelf: shelf % kiln.shelving.count,
        x: 105 + (kiln.chamber.width - 200) * x / 20,
        y: 105 + (kiln.chamber.depth - 200) * y / 20,
      }

      [:place(id, spot)]
    }
    :swap(pick, other) => {
      id = studio.pots.keys().reversed().get(pick % 8) else return []
      [:swap(id, kiln.load.keys().get(other % 4) else return [])]
    }
    :take_out(pick) => [:take_out(kiln.load.keys().get(pick) else return [])]
    :ask_apprentice => [:pack_the_rest]
    :unpack => [:unpack]
    :end_week => []
  }
}

// Ends a week as the neighbors see it. They tick off each piece that the report names, and check
// its price against what they were promised.
fn end_and_audit(edit studio: Studio, edit owed: Map<Int, Terms>, seed: Int) {
  (cash_before, kiln) = (studio.cash(), copy studio.kiln)
  studio.end_week(seed)
  report = studio.last_report else panic("A week that ends has a report.")
  expect studio.cash() == cash_before + report.totals().profit()
  expect report.totals().wood
    == if kiln.load.is_empty() { 0 } else { [-150, -260, -420][Int(kiln.chamber)] }
  expect report.lines.filter(line => line.fired is not none).map(line => line.id).sorted()
    == kiln.load.keys().sorted()
  for line in report.lines {
    terms = owed.swap_remove(line.id)
    match line.fate {
      :returned(owner) => expect terms?.owner == owner and terms?.fee == line.amount
      :compensated(owner) => expect terms?.owner == owner and terms?.compensation == -line.amount
      else => expect terms is none
    }
  }

  expect owed.all((_, terms) => terms.due > report.week)
}

fn play_and_audit(take start: Studio, choices: List<Choice>, seed: u32) {
  var studio = start, owed = Map<Int, Terms>()
  for choice in choices + List.filled(3, Choice.end_week) {
    before = copy studio
    for move in as_moves(studio, choice) { _ = make_move(edit studio, move) }
    if choice is :end_week {
      end_and_audit(edit studio, edit owed, seed + before.week.number)
    }

    if as_moves(before, choice) is [:accept(owner, count)]
        and offer_from(before, owner) is some(offer) {
      brought = studio.pots.keys().filter(id => not before.pots.has(id))
      expect brought.size == if count <= offer.count { count } else { 0 }
      for id in brought { owed[id] = offer.terms }
    }

    // A game that was really played is never taken for a damaged one.
    expect studio_in(json.encode(studio)) == studio
  }

  expect owed.is_empty()
}

test "however carelessly a game is played, each piece is reported and paid for once" (
  choices: List<Choice>,
  seed: u32,
) {
  play_and_audit(Studio(), choices, seed)
}

test "with any equipment and plenty of cash, each piece is reported and paid for once" (
  equipment: Equipment,
  choices: List<Choice>,
  seed: u32,
) {
  play_and_audit(studio_with(equipment, 9000), choices, seed)
}

test "however far the neighbors trust the player, each piece is reported and paid for once" (
  levels: [Trust; 6],
  choices: List<Choice>,
  seed: u32,
) {
  play_and_audit(with_trust(Studio(), levels), [Choice.end_week] + choices, seed)
}

test "each piece is reported and paid for once, though upgrades are bought with it in the kiln" (
  seed: u32,
) {
  var choices = List<Choice>()
  for _ in 0..8 {
    choices += Neighbor.all.map(owner => Choice.rent(owner))
    choices += [Choice.stand(0, 1, 9, 9), :ask_apprentice, :upgrade(0), :end_week]
  }

  play_and_audit(studio_with_cash(90_000), choices, seed)
}

test "nobody packs for a potter who works alone" {
  var studio = Studio()
  _ = make_move(edit studio, :pack_the_rest)
  expect studio == Studio()
}

test "taking one pot out leaves the others where they stand" {
  var studio = Studio()
  spot = Spot { shelf: 0, x: 100, y: 100 }
  for move in [Move.place(1, spot), :place(2, Spot { ..spot, shelf: 1 }), :take_out(2)] {
    expect make_move(edit studio, move)
  }

  expect studio.kiln.load.map((id, placed) => (id, placed.spot)) == [(1, spot)]
}

test "a swap needs a pot that's here, and another that's packed" {
  var studio = Studio()
  studio.place(1, Spot { shelf: 0, x: 100, y: 100 })
  before = copy studio
  (id, other) = each((1, 1), (1, 2), (2, 3), (99, 1), (1, 99))
  expect not make_move(edit studio, :swap(id, other)) and studio == before
}

// The rules of the kiln, written out plainly for pots that stand at these spots.
fn would_fit(studio: Studio, spots: Map<Int, Spot>) -> Bool {
  (chamber, shelving) = (studio.kiln.chamber, studio.kiln.shelving)
  var heights = List.filled(shelving.count, 0)
  for id, spot in spots {
    form = studio.pots[id].form
    heights[spot.shelf] = max(heights[spot.shelf], form.height)
    margins: List<Int> = [spot.x, spot.y, chamber.width - spot.x, chamber.depth - spot.y]
    if margins.any(margin => margin < form.radius) { return false }
    for other, beside in spots {
      if other == id or beside.shelf != spot.shelf { continue }
      reach = form.radius + studio.pots[other].form.radius
      if (spot.x - beside.x).pow(2) + (spot.y - beside.y).pow(2) < reach.pow(2) { return false }
    }
  }

  heights.sum() + shelving.count * shelving.thickness <= chamber.height
}

fn spots_in(studio: Studio) -> Map<Int, Spot> {
  Map.of(studio.kiln.load.keys(), id => (id, studio.kiln.load[id].spot))
}

test "any two pots trade places if they'd fit, and otherwise nothing moves" (
  equipment: Equipment,
  seed: Int,
  is_crowded: Bool,
  pick: u8,
) {
  var before = careless_studio(equipment, seed)
  if is_crowded { pack_the_rest(edit before) }
  (spots, id) = (spots_in(before), before.pots.keys()[pick % before.pots.size])
  for other, there in spots {
    if other == id { continue }
    var traded = copy spots, studio = copy before
    if spots.get(id) is some(here) { traded[other] = here } else { _ = traded.swap_remove(other) }
    traded[id] = there
    fits = would_fit(before, traded)
    expect make_move(edit studio, :swap(id, other)) == fits
    expect spots_in(studio) == if fits { traded } else { spots }
    expect (studio.pots, studio.ledger, studio.cash())
      == (before.pots, before.ledger, before.cash())
  }
}

// Buys what upgrades it can afford, and then takes in and throws whatever the apprentice can pack.
pub fn play_steadily(edit studio: Studio) {
  for upgrade in studio.upgrades().reversed() {
    if studio.cash() >= upgrade.price() + 100 * studio.kiln.chamber.fame { studio.upgrade(upgrade) }
  }

  for offer in copy studio.week.offers {
    if offer.pot.form.height <= 130 {
      keep_if_it_packs(edit studio, [:accept(offer.terms.owner, offer.count)])
    }
  }

  for form in [Form.teapot, :bowl, :mug] {
    // Teapots pay well, but sixty pots only fit if they're small.
    if form == :teapot and studio.upgrades().is_empty() { continue }
    for turn in 0..studio.week.market.buyers(form) * (if form == :mug { 3 } else { 1 }) {
      keep_if_it_packs(edit studio, moves_to_make(studio, Pot {
        form,
        glaze: Glaze.all[5 - turn % 5],
      }))
    }
  }
}

fn moves_to_make(studio: Studio, pot: Pot) -> List<Move> {
  var moves = List<Move>()
  if studio.clay < pot.form.clay { moves.push(:buy_clay) }
  if studio.coats_of(pot.glaze) == 0 { moves.push(:buy_glaze(pot.glaze)) }
  moves + [Move.throw(pot)]
}

fn keep_if_it_packs(edit studio: Studio, moves: List<Move>) {
  var trial = copy studio
  for move in moves {
    if not make_move(edit trial, move) { return }
  }

  pack_the_rest(edit trial)
  if trial.kiln.load.size - studio.kiln.load.size >= trial.pots.size - studio.pots.size {
    studio = trial
  }
}

test "a steady player fills a kiln within half a year, though not in the first two months" {
  set_time_limit(120s)
  seed = each(100, 200)
  var studio = Studio()
  while studio.week.number <= 26 and not studio.books.any(totals => totals.is_full_kiln()) {
    play_steadily(edit studio)
    studio.end_week(seed + studio.week.number)
  }

  expect 9 < studio.week.number <= 26
  expect studio_in(json.encode(studio)) == studio
}
