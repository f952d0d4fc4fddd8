// The pots that are waiting outside the kiln, and the piles that identical ones make.
import ./ledger { Terms }
import ./pots { Pot }
import ./studio { Studio }

// `terms` is none for the studio's own pots.
pub data Pile { pot: Pot, terms: Terms?, ids: List<Int> }

pub fn on_bench(studio: Studio) -> Map<Int, Pot> {
  studio.pots.filter((id, _) => not studio.kiln.load.has(id))
}

pub fn piles(studio: Studio) -> List<Pile> { gather(studio, on_bench(studio)) }

// The neighbors' pieces that the studio holds, whether or not they've been packed.
pub fn promises(studio: Studio) -> List<Pile> {
  gather(studio, studio.pots.filter((id, _) => studio.ledger.loans.has(id)))
}

// The neighbors' piles come first, and each group runs from the hottest glaze, as a shelf does.
fn gather(studio: Studio, pots: Map<Int, Pot>) -> List<Pile> {
  var groups = Map<(Pot, Terms?), List<Int>>()
  for id, pot in pots {
    groups.get_or_insert((pot, studio.ledger.terms(id)), []).push(id)
  }

  groups
    .map((kind, ids) => Pile { pot: kind.0, terms: kind.1, ids })
    .sorted_by(pile => (pile.terms is none, -pile.pot.glaze.ideal, Int(pile.pot.form)))
}
