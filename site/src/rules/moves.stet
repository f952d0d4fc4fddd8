// What a player can do during a week, as values.
import ./apprentice { pack_the_rest }
import ./equipment { Upgrade }
import ./kiln { Spot }
import ./ledger { Neighbor }
import ./pots { Glaze, Pot }
import ./studio { Studio, bag_price }

pub type Move =
  | buy_clay
  | buy_glaze(Glaze)
  | upgrade(Upgrade)
  | throw(Pot)
  | accept(owner: Neighbor, count: Int)
  | place(id: Int, spot: Spot)
  | swap(id: Int, other: Int)
  | take_out(id: Int)
  | unpack
  | pack_the_rest

spec fn cost(move: Move) -> Int {
  match move {
    :buy_clay => bag_price
    :buy_glaze(glaze) => glaze.jar_price
    :upgrade(upgrade) => upgrade.price()
    else => 0
  }
}

// Returns false if the rules refuse the move.
pub fn make_move(edit studio: Studio, move: Move) -> Bool {
  // No move loses or changes a pot, settles a piece, or changes what was agreed for it.
  claim studio.keeps_pieces_of(old studio)
  claim studio.week.number == old studio.week.number
  claim result or identical(studio, old studio)

  // No move changes anyone's trust, or what the last report said of it.
  claim identical(studio.trust, old studio.trust)
  claim identical(studio.last_report, old studio.last_report)

  // No move changes the books, and the apprentice changes nothing but the kiln.
  claim identical(studio.books, old studio.books)
  claim if move == :pack_the_rest { studio.is_repacking_of(old studio) }

  // A move costs just its price, and nothing is bought on credit.
  claim if result { studio.cash() == old studio.cash() - cost(move) }
  claim studio.cash() >= min(0, old studio.cash())

  // A swap is made whenever the pots would fit, and it changes nothing but their two places.
  claim if move is :swap(id, other) {
    result == (old studio).can_swap(id, other)
      and studio.is_repacking_of(old studio)
      and (not result or studio.kiln.is_swap_of(old studio.kiln, id, other))
  }

  apply(edit studio, move) catch _ { return false }
  true
}

// Makes a move that the player chose while looking at `seen`. Another tab may have changed the game
// since then.
pub fn make_move_as_seen(edit studio: Studio, seen: Studio, move: Move) -> Bool {
  spec before = old studio

  // The player is only ever bound to a piece and to terms that they were shown.
  claim every id, loan in studio.ledger.loans {
    before.ledger.loans.has(id) or any offer in seen.week.offers {
      move is :accept(owner, count)
        and owner == offer.terms.owner
        and count <= offer.count
        and loan.terms == offer.terms
        and studio.pots.get(id) == offer.pot
    }
  }

  // Pots are only packed or taken out if the player saw these pots, this kiln and this heat.
  claim (every id: Int { studio.kiln.load.get(id) == before.kiln.load.get(id) })
    or (seen.pots == before.pots
      and seen.kiln == before.kiln
      and seen.burner == before.burner
      and seen.week.draft == before.week.draft)

  if studio != seen and not means_the_same_in_any_game(move) { return false }
  make_move(edit studio, move)
}

// Each of these names all that it buys or makes. The others point at an offer, a pot or a load.
fn means_the_same_in_any_game(move: Move) -> Bool {
  move is :buy_clay | :buy_glaze(_) | :upgrade(_) | :throw(_)
}

fn apply(edit studio: Studio, move: Move) {
  match move {
    :buy_clay => studio.buy_clay()
    :buy_glaze(glaze) => studio.buy_glaze(glaze)
    :upgrade(upgrade) => studio.upgrade(upgrade)
    :throw(pot) => studio.throw(pot)
    :accept(owner, count) => studio.accept(owner, count)
    :place(id, spot) => studio.place(id, spot)
    :swap(id, other) => studio.swap(id, other)
    :take_out(id) => studio.take_out(id)
    :unpack => studio.unpack()
    :pack_the_rest => if studio.crew != :alone { pack_the_rest(edit studio) }
  }
}
