// What each move does to the studio: buying, throwing, taking an offer and packing.
part of studio

// Why a move fails, unless it's for a `Lack` or the kiln's `Misfit`.
pub type Refusal =
  | too_dear
  | not_next_upgrade
  | no_offer
  | count_out_of_range
  | no_such_pot
  | same_pot
  | other_not_packed

// Why a pot can't be thrown.
pub type Lack = no_time | no_clay | no_glaze

fn Studio.pay(edit self, price: Int) {
  claim succeeds == (old @cash() >= price)
  claim if fails { identical(self, old self) } else { @cash() == old @cash() - price }

  if @cash() < price { fail Refusal.too_dear }
  @own_money -= price
}

pub fn Studio.buy_clay(edit self) {
  claim succeeds == (old @cash() >= bag_price)
  claim if succeeds { @clay == old @clay + bag_weight }

  @pay(bag_price)
  @clay += bag_weight
}

pub fn Studio.buy_glaze(edit self, glaze: Glaze) {
  claim succeeds == (old @cash() >= glaze.jar_price)
  claim if succeeds { @coats_of(glaze) == old @coats_of(glaze) + coats_in_jar }

  @pay(glaze.jar_price)
  @coats.get_or_insert(glaze, 0) += coats_in_jar
}

pub fn Studio.upgrade(edit self, upgrade: Upgrade) {
  claim if fails { identical(self, old self) } else { @cash() == old @cash() - upgrade.price() }
  claim if succeeds {
    match upgrade {
      :shelving(shelving) => @kiln.shelving == shelving and @kiln.chamber == old @kiln.chamber
      :burner(burner) => @burner == burner
      :crew(crew) => @crew == crew
      :chamber(chamber) => @kiln.chamber == chamber and @kiln.shelving == old @kiln.shelving
    }
  }

  // No upgrade moves a pot, or sends one back to the bench.
  claim every id: Int { @kiln.load.get(id) == (old @kiln).load.get(id) }

  if not @upgrades().has(upgrade) { fail Refusal.not_next_upgrade }
  @pay(upgrade.price())
  match upgrade {
    :shelving(shelving) => @kiln.refit(@kiln.chamber, shelving)
    :burner(burner) => @burner = burner
    :crew(crew) => @crew = crew
    :chamber(chamber) => {
      @kiln.refit(chamber, @kiln.shelving)
      @week.market.fame = chamber.fame
    }
  }
}

// What the studio lacks to make this pot, if anything.
pub fn Studio.lack_for(self, pot: Pot) -> Lack? {
  if @hours_left() < pot.form.hours { return :no_time }
  if @clay < pot.form.clay { return :no_clay }
  if @coats_of(pot.glaze) < 1 { return :no_glaze }
  none
}

pub fn Studio.throw(edit self, pot: Pot) {
  spec before = old self
  claim succeeds
    == (before.hours_used + pot.form.hours <= before.crew.hours
      and pot.form.clay <= before.clay
      and before.coats_of(pot.glaze) > 0)
  claim if fails { identical(self, before) }

  // It makes just that pot, and uses up its clay, a coat of its glaze and its hours.
  claim if succeeds {
    @pots.size == before.pots.size + 1
      and @clay == before.clay - pot.form.clay
      and @coats_of(pot.glaze) == before.coats_of(pot.glaze) - 1
      and @hours_used == before.hours_used + pot.form.hours
  }

  claim every id, made in @pots { before.pots.has(id) or made == pot }

  if @lack_for(pot) is some(lack) { fail lack }
  @hours_used += pot.form.hours
  @clay -= pot.form.clay
  @coats[pot.glaze] -= 1
  @add_own(pot)
}

fn Studio.add_own(edit self, pot: Pot) {
  @pots[@next_id] = pot
  @next_id += 1
}

// Takes in `count` of a neighbor's pieces, on the terms that they offered.
pub fn Studio.accept(edit self, owner: Neighbor, count: Int) {
  spec offered = (old @week).offers.first_where(offer => offer.terms.owner == owner)
  spec before = old self
  claim succeeds == (offered is some(whole) and 1 <= count <= whole.count)
  claim if fails { identical(self, before) }
  claim @keeps_pieces_of(before) and @cash() == before.cash()

  // As many pots arrive as were taken. Each has the offer's form and glaze, and a loan of its own.
  claim if succeeds { @pots.size == before.pots.size + count }
  claim every id, pot in @pots {
    before.pots.has(id) or (offered?.pot == pot and @ledger.loans.has(id))
  }

  claim every id, loan in @ledger.loans {
    before.ledger.loans.has(id) or (offered?.terms == loan.terms and loan.outcome == :held)
  }

  // Just the rest of the pieces stay on offer, on the same terms, and no other offer changes.
  claim if succeeds
      and before.week.offers.find_where(it => it.terms.owner == owner) is some(index) {
    was = before.week.offers
    if count == was[index].count {
      @week.offers == was[..index] + was[index + 1..]
    } else {
      @week.offers
        == was[..index]
          + [Offer { ..was[index], count: was[index].count - count }]
          + was[index + 1..]
    }
  }

  at = @week.offers.find_where(offer => offer.terms.owner == owner) else fail Refusal.no_offer
  offer = copy @week.offers[at]
  if not (1 <= count <= offer.count) { fail Refusal.count_out_of_range }
  if count == offer.count { _ = @week.offers.remove(at) } else { @week.offers[at].count -= count }
  for taken in 0..count {
    invariant @pots.size == before.pots.size + taken
    invariant @ledger.as_agreed() == before.ledger.as_agreed()
    invariant @next_id >= before.next_id
    invariant every id, pot in before.pots { @pots.get(id) == pot }
    invariant every id, _ in @ledger.loans { before.ledger.loans.has(id) or id >= before.next_id }

    @ledger.sign(@next_id, offer.terms)
    @pots[@next_id] = offer.pot
    @next_id += 1
  }
}

pub fn Studio.place(edit self, id: Int, spot: Spot) {
  pot = @pots.get(id) else fail Refusal.no_such_pot
  @kiln.place(id, Placed { form: pot.form, spot })
}

pub spec fn Studio.can_swap(self, id: Int, other: Int) -> Bool {
  id != other
    and @kiln.load.has(other)
    and @pots.get(id) is some(pot)
    and @kiln.has_room_to_swap(id, pot.form, other)
}

// Has a pot, from the bench or the kiln, trade places with an `other` that's in the kiln.
pub fn Studio.swap(edit self, id: Int, other: Int) {
  claim succeeds == (old self).can_swap(id, other)
  claim if fails { identical(self, old self) } else { @kiln.is_swap_of(old @kiln, id, other) }
  claim @is_repacking_of(old self)

  pot = @pots.get(id) else fail Refusal.no_such_pot
  if id == other { fail Refusal.same_pot }
  if not @kiln.load.has(other) { fail Refusal.other_not_packed }
  @kiln.swap(id, pot.form, other)
}

pub fn Studio.take_out(edit self, id: Int) { @kiln.remove(id) }

pub fn Studio.unpack(edit self) { @kiln.unload() }

// Stands the pots as they are in `kiln`, unless that's some other kiln or holds other pots.
pub fn Studio.repack(edit self, kiln: Kiln) {
  if kiln.chamber != @kiln.chamber { return }
  if kiln.load.all((id, placed) => @pots.get(id)?.form == placed.form) { @kiln = kiln }
}
