# One Full Kiln

A pottery game in HTML and SVG. A firing takes a week's wood, whether it holds six mugs or sixty.
You start with the six, and win by bringing sixty good pots out of one firing.

It's written in Stet, whose pages are experimental. It has only been tried in Chromium.

    stet run --watch    # serves it, and needs Node 22.15 or later
    stet test
    stet prove

## A question for the owner

**Is it right to refuse a swap that doesn't fit?** You asked for any two pots to trade places, whatever
their forms, with nothing sliding. But a bowl at a mug's exact center can overlap the next pot or hang
over the edge, and a vase in a mug's place can lift the stack through the roof. SPEC.md says that pots
never overlap or exceed their headroom, so just those swaps are refused, and the page says why.

## How to play

Each week:

1. **Throw.** Buy clay and glazes, and make what the market wants. Extras sell at half price.
2. **Rent.** Take in some or all of a neighbor's pieces. One that comes out fine or better goes back
   to its owner, who pays the rent. If it's spoiled, or isn't fired by its week, you pay them instead.
3. **Pack.** Click or drag pots from the bench to a shelf. The band where the glaze does best lights
   up, and the pot slides into the nearest gap. The tallest pot sets a shelf's height, and lifts the
   shelves above it into cooler air. Two pots can also trade places. The keys are under
   "How to play".
4. **Fire.** The whole kiln runs a little hotter or cooler than forecast. Or leave it empty, save the
   wood, and earn a little from odd jobs.
5. **Grow.** Buy thinner shelves, better burners, more hands and a larger kiln. An apprentice can
   pack whatever you leave on the bench.

Wood and compensation can put you in debt, which stops you from buying but never ends the game.
Undo goes back as far as the start of the week. An agreement binds when its week ends, and until
then Undo takes it back for free. The game is saved in the browser after each move.

### Two pots trade places

While you hold a pot, **Swap** is beside "Back to the bench". Press it, and choose any packed pot, on
any shelf. It's disabled when no other pot is packed.

- **Each takes exactly the other's shelf and center,** whatever their forms, glazes or owners. If the
  held pot came from the bench, the other goes there. Nothing slides, no other pot changes its place,
  and no pot changes its form, glaze, owner or terms. Afterward your hand is empty.
- **It's free, and doesn't ask first,** even if it worsens a grade. Like any other move, it can change
  a shelf's height, and so the heat of those above. It's one step of Undo, and is saved.
- **It's refused** if, with both pots moved, one would overlap another pot or hang over an edge, or the
  stack would hit the roof. Nothing changes, the line under the shelf says why, and you can choose
  again.
- **While you're choosing,** that line says so, and you can change shelves. Choosing bare shelf or the
  held pot does nothing, and packed pots can't be dragged.
- **To stop choosing,** press Swap again, which keeps the pot in hand. Letting go of the pot in any way
  ends it too, and so does having no other pot left in the kiln.
- **By keys,** S presses Swap. Page Up and Page Down change shelves, Tab goes from pot to pot, and Enter
  or Space chooses one.

### The neighbors remember

Each of the six has a trust from 0 to 10, which starts at 5. They're *wary* at 0 to 2, *friendly* at
3 to 7, and *loyal* at 8 to 10. When a week ends, fired or not, the first of these that fits each
neighbor applies. It goes by the pieces that were settled in that week, and their real grades.

1. Any piece of theirs was compensated: down 3, however many.
2. Some were returned, and all of those were prizes: up 2.
3. Some were returned: up 1 if their trust is below 7, and otherwise no change.
4. They're wary: up 1.
5. They're loyal, and you hold no piece of theirs: down 1.
6. Otherwise, no change.

Trust stops at 0 and at 10, and changes at no other time. It never alters terms that you've agreed
to. The next week's offers go by the new trust, and week 1's are always the same.

- **A wary neighbor** makes no offer. Pieces of theirs that you hold are still settled as agreed.
- **Friendly neighbors** are drawn to call: three for the backyard kiln, four for the brick arch and
  five for the hill kiln, or all of them if there are fewer. Their pieces are due this week or next.
- **Every loyal neighbor** calls besides, with pieces that are due next week or the week after.
- **A fee** moves by 10% for each point above or below 5, to the nearest dollar, with halves going
  up. Trust changes neither the compensation nor the number of pieces, so a loyal neighbor's fee may
  exceed the compensation.
- **Part of an offer** can be taken, from one piece to all. The rest stay on offer, on the same terms,
  until the week ends, and you owe nothing for them. If you take more, they join the same promise.
  Each taking is one step of Undo.
- **Neighbors** lists all six below the offers and promises, each with their trust, its word and what
  it does to their fees. If it would change were the week to end as forecast, the new figure is there
  too. A week's report lists each trust that changed: from what, to what, and why.
- **A save from before trust** loads with everyone at 5, and no change of trust in its last report.

### No compensation by surprise

A packed pot is *spoiled* if it's forecast to be a second or a waster, *at risk* if only the drift
could make it one, and otherwise *safe*.

- **The apprentice** first packs the pieces that are due this week, as if nothing else were on the
  bench, and then uses the room that's left. If a due piece stays out, their message says how many.
- **Ending the week** asks first just when a neighbor's piece is spoiled, at risk, or due and on the
  bench. The question lists those pieces. It says what's owed if the forecast holds, and apart from
  that, what the pieces at risk could cost.
- **A promise** under Neighbors counts its pieces that are spoiled or at risk, and looks done only
  when all are in the kiln and safe.
- **An upgrade** doesn't ask first, and leaves the pots where they are. If it moves any from safe
  toward spoiled, a message counts them, and those that are neighbors'. The message goes when the
  game next changes, since Undo would no longer take back the purchase.

### Limits

- The lit band is a guide, and at its edge a pot can be a grade lower. The pot's own label is exact.
- A browser crash may lose the last minute of play.
- A save that was edited to cheat is played on, if it passes the checks below.
- The apprentice doesn't try every arrangement. A due piece that they couldn't pack by itself, such
  as one that needs other pots to lift its shelf into cooler air, gets first pick of each shelf. But
  they don't choose the shelves' heights to suit it.

## The rules, and what's proved

The rules are in site/src/rules, which has no vars or views. The proofs cover calls that return, and
don't show that the page never panics. They take the tables of sizes, prices and heats as given.

**Pots never overlap or exceed their shelf's headroom** (kiln.stet).
- Proved, of every kiln: each footprint is on a shelf, and no point is under two pots. A shelf's
  headroom is the height of its tallest pot, the next shelf rests just there, and no rim is above
  that shelf or the roof.
- Proved: an upgrade that's paid for is fitted, and leaves every pot in its place on its shelf.
- Only tested: that a pot which fits is let in, and that one slides to the nearest gap.

**A swap moves its two pots, and no others** (kiln.stet, studio.stet, moves.stet).
- Proved: each takes exactly the other's shelf and center, or its place on the bench. Every other pot
  keeps its place, and nothing outside the kiln changes: no form, glaze, owner, terms or cash.
- Proved: any pot can be swapped with any other that's packed, just when the kiln would then keep the
  rules above. A swap that's refused changes nothing.
- Only tested: the choosing, by mouse, touch and keys, and the reason that's given for a refusal. So
  is that a swap is one step of Undo, and is saved.

**A pot's grade follows from its glaze and the heat where it stood** (pots.stet, heat.stet,
firing.stet, apprentice.stet).
- Proved: each pot in the kiln is fired at the forecast for its place, plus a drift that's within the
  burner's limit. The grade goes by how far that is from the glaze's ideal, and a nearer heat never
  lowers a pot's value. A pot that's forecast to be good, and not at risk, survives any such drift.
  No move or new week changes a pot's form or glaze.
- Proved: a shelf loses heat in proportion to how far up its kiln it stands.
- Proved, with any equipment: what the apprentice packs would come out fine or better at any such
  drift, and the pots that were there keep their places and their heat. A later move, such as an
  upgrade, can still change that heat.
- Only tested: how the heat varies across a shelf, which is compared with a plain model for every
  kiln, shelving and burner. Also that the apprentice packs anything.

**Every neighbor's piece is returned or compensated at the agreed price, exactly once**
(ledger.stet, report.stet, studio.stet, moves.stet).
- Proved: from one to all of an offer's pieces can be taken, and no other number. Just that many
  arrive, each with a loan on the terms that were offered. Just the rest stay on offer, on those
  terms, and the week's end binds you to none of them.
- Proved: even if another tab has changed the game, a move takes on a piece only on terms that its
  player saw, and packs or unpacks only the kiln that they saw. That the page passes in what was on
  the screen, and that a move goes ahead when it should, are only tested.
- Proved: a piece is in the studio for just as long as it's unsettled, which is never past its week.
  It's returned if it came out fine or better, is otherwise compensated, and is never sold. No move
  or later week changes its terms or its settlement.
- Proved: a week's report has one line for each pot that was fired or piece that was settled, and no
  others. A piece's line has its owner, and the agreed fee or compensation. One of your own pots gets
  the market's price or half of it, and a waster gets nothing.
- Proved: a week's end changes the cash by just those lines, and the wood or the wages. That's the
  profit in the books. A move costs just its price, never adds to a debt, and changes nothing if it's
  refused. Over the whole game, the books have just the ledger's fees and compensation.
- Proved: a pot can be thrown just when there's clay, glaze and time for it, and it uses them up.
- Only tested: the market's prices, which pots go at half price, the count of good pots, and that
  each move calls the right rule.

**Trust changes only when a week ends, once, by the six rules** (trust.stet, trust_proof.stet,
week.stet).
- Proved: no move changes a trust. A week's end leaves each where the six rules put it, going by the
  ledger and the real heat. Its report lists just those that changed, once each, with the old figure,
  the new one and the rule.
- Proved: unless a piece of theirs is compensated, only a loyal neighbor's trust falls, and never
  below 7. Agreed terms never change, as above.
- Proved: by the new trust, no wary neighbor calls and every loyal one does, with the right number of
  offers in all. A loyal neighbor's is due next week or the week after, and any other this week or
  next.
- Proved: the sum that moves a fee by trust, and rounds it. Only tested: that an offer's fee goes
  through that sum, and that trust leaves its compensation and its number of pieces alone.
- Only tested: that the new figure under Neighbors hides the real drift, that a report is the same
  after a reload, and that older saves load with everyone at 5.

**No compensation comes by surprise** (warnings.stet, apprentice.stet).
- Proved: each piece that's compensated when a week ends was in that week's warning, with its owner,
  kind, shelf and price. No more is paid than the warning's two sums.
- Proved: the warning counts just the neighbors' pieces that are spoiled, at risk, or due and on the
  bench, each under its own trouble. One sum has those at risk, and the other has the rest.
- Proved: no due piece that the apprentice packs in their first round ends up out of the kiln.
- Only tested: that this round packs all that they would if the due pieces were alone on the bench,
  and that over many loads it costs less than one pot in fifty. A single load can lose more.
- Only tested: that the page asks before it ends the week, that a yes covers only the game that it
  was asked about, and that the question hides the real drift. So are the counts in a promise and in
  the messages.

**Undo and Redo never bring back a week that's been settled** (site/src/game.stet). This is only
tested: in one tab, in two, in one that missed another's save, and with the storage full.

**A damaged save is refused** (saves.stet). The page says so, and starts a new game.
- Checked each time that a save is read, and proved of every move and week: the pots fit the kiln,
  and the unsettled pieces are in the studio. Clay and glaze aren't negative, and the hours are
  within the crew's. Fees and compensation are above $0. An offer has 1 to 12 pieces, and is its
  owner's only one. Each piece is due this week or next, or the week after if its owner is loyal. Each
  trust is from 0 to 10. The books have each past week once, and the same total for the neighbors as
  the ledger. The last report lists no pot twice, and its lines add up to that week's sales, rent and
  compensation.
- Checked when it's read, and not proved: no number has more than nine digits. That real games stay
  within this, and that a game within it can be played on without overflow, are only tested.
- Not checked: that the money or the trust was really earned, the last report's heats, owners and
  changes of trust, or past weeks' wood, wages, counts of pots and earlier sales.
- These checks use the tables, so a smaller kiln, fewer hours or a different fame needs a migration.

All that the page shows and does is only tested: its figures and drawings, dragging, touch, keys,
reloads, and two tabs at once. So is that the game can be won, which a simple player in moves.tests
does.

## Stet's parts

It uses the look, icons, tabs, dialog, toasts, tooltips, shortcuts, extra/data_table, extra/undo, and
extra/sortable's `dragging`. It leaves out `Sortable` itself, which orders a list, since a pot is
dropped at a point. It also leaves out menus, since the four tools fit in the header. The
question before a firing is a plain list and not a data_table, since it has nothing to sort or
filter, and a card for each line would crowd a phone. So are the two lists of trust, which have at
most six short lines. The number of pieces to take is the browser's own select, since its options
are plain text.
