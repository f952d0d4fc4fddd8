# One Full Kiln

A pottery game in HTML and SVG. A firing takes a week's wood, whether it holds six mugs or sixty.
You start with the six, and win by bringing sixty good pots out of one firing.

It's written in Stet, whose pages are experimental. It has only been tried in Chromium.

    stet run --watch    # serves it, and needs Node 22.15 or later
    stet test
    stet prove

## How to play

Each week:

1. **Throw.** Buy clay and glazes, and make what the market wants. Extras sell at half price.
2. **Rent.** Take in some or all of a neighbor's pieces. One that comes out fine or better goes back
   to its owner, who pays the rent. If it's spoiled, or isn't fired by its week, you pay them instead.
3. **Pack.** Click or drag pots from the bench to a shelf. The band where the glaze does best lights
   up, and the pot slides into the nearest gap. The tallest pot sets a shelf's height, and lifts the
   shelves above it into cooler air. Two pots can also trade places. The keys are under
   "How to play".
4. **Fire.** The whole kiln runs a little hotter or cooler than forecast. Or leave it empty, save the
   wood, and earn a little from odd jobs.
5. **Grow.** Buy thinner shelves, better burners, more hands and a larger kiln. An apprentice can
   pack whatever you leave on the bench.

Wood and compensation can put you in debt, which stops you from buying but never ends the game.
Undo goes back as far as the start of the week. An agreement binds when its week ends, and until
then Undo takes it back for free. The game is saved in the browser after each move.

### Undo

- **Undo takes back the game's moves** one at a time, newest first, whichever tab made them, and
  across reloads. A save from before its steps were kept loads with nothing to undo.
- **Redo** is for the tab that undid the move. A reload forgets it, and so does any change to the game
  in another tab.
- **Neither brings back** a week that's been settled, or a game that New game replaced.
- **If the browser has room for the game but not its steps,** the game is saved alone. That tab can
  still undo, until it's reloaded or another tab changes the game.

### On a touch screen

- **A swipe scrolls and a pinch zooms,** wherever they start, and neither changes the load.
- **To drag a pot,** on the bench or a shelf, rest a finger on it until it lifts. That takes a quarter
  of a second, within 5 pixels. If you let go without sliding, it stays where it was.
- **A second finger** ends any drag, and leaves the pot where it was.
- The page doesn't scroll during a drag, so use taps to reach a place that's out of sight.

### Two pots trade places

While you hold a pot, **Swap** is beside "Back to the bench". Press it, and choose any packed pot, on
any shelf. It's disabled when no other pot is packed.

- **Each takes exactly the other's shelf and center,** whatever their forms, glazes or owners. If the
  held pot came from the bench, the other goes there. Nothing slides, no other pot changes its place,
  and no pot changes its form, glaze, owner or terms. Afterward your hand is empty.
- **It's free, and doesn't ask first,** even if it worsens a grade. Like any other move, it can change
  a shelf's height, and so the heat of those above. It's one step of Undo, and is saved.
- **A swap that doesn't fit is refused.** That's if, with both pots moved, one would overlap another pot
  or hang over an edge, or the stack would hit the roof. Nothing changes, the line under the shelf says
  why, and you can choose again.
- **While you're choosing,** that line says so, and you can change shelves. Choosing bare shelf or the
  held pot does nothing, and packed pots can't be dragged.
- **No band is lit** on a shelf that an allowed swap with any pot there would raise or lower. It shows
  its plain heat, and the line adds "A swap may move this shelf, and change its heat."
- **To stop choosing,** press Swap again, which keeps the pot in hand. Letting go of the pot in any way
  ends it too, and so does having no other pot left in the kiln.
- **By keys,** S presses Swap. Page Up and Page Down change shelves, Tab goes from pot to pot, and Enter
  or Space chooses one. Page Up and Page Down work only from the shelf or a pot.

### The neighbors remember

Each of the six has a trust from 0 to 10, which starts at 5. They're *wary* at 0 to 2, *friendly* at
3 to 7, and *loyal* at 8 to 10. When a week ends, fired or not, the first of these that fits each
neighbor applies. It goes by the pieces that were settled in that week, and their real grades.

1. Any piece of theirs was compensated: down 3, however many.
2. Some were returned, and all of those were prizes: up 2.
3. Some were returned: up 1 if their trust is below 7, and otherwise no change.
4. They're wary: up 1.
5. They're loyal, and you hold no piece of theirs: down 1.
6. Otherwise, no change.

Trust stops at 0 and at 10, and changes at no other time. It never alters terms that you've agreed
to. The next week's offers go by the new trust, and week 1's are always the same.

- **A wary neighbor** makes no offer. Pieces of theirs that you hold are still settled as agreed.
- **Friendly neighbors** are drawn to call: three for the backyard kiln, four for the brick arch and
  five for the hill kiln, or all of them if there are fewer. Their pieces are due this week or next.
- **Every loyal neighbor** calls besides, with pieces that are due next week or the week after.
- **A fee** moves by 10% for each point above or below 5, to the nearest dollar, with halves going
  up. Trust changes neither the compensation nor the number of pieces, so a loyal neighbor's fee may
  exceed the compensation.
- **Part of an offer** can be taken, from one piece to all. The rest stay on offer, on the same terms,
  until the week ends, and you owe nothing for them. If you take more, they join the same promise.
  Each taking is one step of Undo.
- **Neighbors** lists all six below the offers and promises, each with their trust, its word and what
  it does to their fees. If it would change were the week to end as forecast, the new figure is there
  too. A week's report lists each trust that changed: from what, to what, and why.
- **A save from before trust** loads with everyone at 5, and no change of trust in its last report.

### No compensation by surprise

A packed pot is *spoiled* if it's forecast to be a second or a waster, *at risk* if only the drift
could make it one, and otherwise *safe*.

- **The apprentice** first packs the pieces that are due this week, as if nothing else were on the
  bench, and then uses the room that's left. If a due piece stays out, their message says how many.
- **They may move a due piece that they've packed,** to fit other pots in. It stays in the kiln and
  safe, but may lose its prize.
- **They won't lift pots that were packed before you asked,** so they may leave the shelves beneath
  those bare. If a pot that stays out is taller than the headroom of any such shelf, their message ends
  "They won’t lift pots that were already packed. Unpack the upper shelves, and ask again."
- **Ending the week** asks first just when a neighbor's piece is spoiled, at risk, or due and on the
  bench. The question lists those pieces. It says what's owed if the forecast holds, and apart from
  that, what the pieces at risk could cost.
- **A promise** under Neighbors counts its pieces that are spoiled or at risk, and looks done only
  when all are in the kiln and safe.
- **An upgrade** doesn't ask first, and leaves the pots where they are. If it moves any from safe
  toward spoiled, a message counts them, and those that are neighbors'. The message goes when the
  game next changes, since Undo would no longer take back the purchase.

### Limits

- The lit band goes by the height that the shelf will have with the held pot on it. A pot whose center
  is well inside is forecast a prize, but at the edge it can be a grade lower. Its own label is exact.
- From 320 px wide up, by touch or mouse, no words cover a button or other words. Dialogs, passing
  messages and the pot in your hand do float over what's behind them.
- In high-contrast colors, the names of the chosen form, glaze and pile are hard to read.
- A browser crash may lose the last minute of play.
- A save that was edited to cheat is played on, if it passes the checks below.
- The apprentice doesn't try every arrangement. A due piece that they couldn't pack by itself, such
  as one that needs other pots to lift its shelf into cooler air, gets first pick of each shelf. But
  they don't choose the shelves' heights to suit it.

## The rules, and what's proved

The rules are in site/src/rules, which has no vars or views. A *move* is buying, throwing, taking an
offer or packing. Undo, Redo and New game aren't moves, and have a rule of their own below.

These gaps apply to every rule below:
- **The page is only tested:** its figures and drawings, dragging, touch, keys, saving, reloads and two
  tabs at once. So is that each button and move calls the right rule, and goes ahead when it should.
- **The forecast is only tested,** against a plain model, for every kiln, shelving and burner. The
  proofs about grades, warnings, trust and the apprentice all use it, so they wouldn't catch a wrong one.
- **That all that fits is let in is only tested.** The proofs would still pass if the kiln turned away
  a pot or a swap that had just enough room.
- The proofs take the tables of sizes, prices and heats as given. They don't show that the page never
  panics or hangs.

**Pots never overlap or exceed their shelf's headroom** (kiln.stet).
- Proved: each pot stands wholly on a shelf, and no two overlap. A shelf's headroom is the height of
  its tallest pot, and the next shelf rests just there. No rim is above that shelf or the roof.
- Proved: an upgrade that's paid for is fitted, and leaves every pot in its place on its shelf.
- Only tested: that a pot slides to the nearest gap.

**A swap moves its two pots, and no others** (kiln.stet, studio.stet, moves.stet).
- Proved: each takes exactly the other's shelf and center, or its place on the bench. Every other pot
  keeps its place, and nothing else changes: no form, glaze, owner, terms or cash.
- Proved: any pot can be swapped with any other that's packed, just when the result passes the kiln's
  own test of what fits. A swap that's refused changes nothing.
- Only tested: the reason that's given for a refusal.

**A pot's grade follows from its glaze and the heat where it stood** (pots.stet, heat.stet,
firing.stet, band.stet, apprentice.stet).
- Proved: each pot in the kiln is fired at the forecast for its place, plus a drift that's within the
  burner's limit. Its grade goes by how far that is from the glaze's ideal, and a nearer heat never
  lowers its value. No move or new week changes a pot's form or glaze.
- Proved: a pot that's forecast to be safe comes out fine or better, whatever the drift.
- Proved: a shelf's base heat falls in proportion to how far up the kiln it stands. That the pots on it
  get cooler too is part of the forecast, and is only tested.
- Proved: the lit band goes by just the heat that its shelf will have, once the held pot is set down
  there or swapped with a pot there. While you choose, it's out just when such a swap would move the
  shelf. That it's drawn where that heat gives a prize is only tested.
- Proved: whatever the apprentice packs is safe, and the pots that were there keep their places and
  their heat. A later move, such as an upgrade, can still change that heat.

**Every neighbor's piece is returned or compensated at the agreed price, exactly once**
(ledger.stet, report.stet, studio.stet, moves.stet).
- Proved: you can take from one to all of an offer's pieces. Just that many arrive, on the terms that
  were offered. The rest stay on offer on those terms, and the week's end binds you to none of them.
- Proved: a piece stays in the studio until it's settled, which is never later than its week. It's
  returned if it came out fine or better, and is otherwise compensated. It's never sold, and no move or
  later week changes its terms or its settlement.
- Proved: if another tab has changed the game, a move still takes pieces only on terms that you saw,
  and packs or unpacks only the kiln that you saw. This relies on the page to say what you saw.

**The money adds up** (report.stet, studio.stet, moves.stet).
- Proved: a week's report has one line for each pot that was fired or piece that was settled, and no
  others. A neighbor's piece has its owner, and the agreed fee or compensation. Your own pot gets the
  market's price or half of it, and a waster gets nothing.
- Proved: a week's end changes the cash by just those lines, and the wood or the pay for odd jobs. The
  books have that as the week's profit. Over the whole game, their total for the neighbors is the fees
  of all returned pieces, less all compensation.
- Proved: a move costs just its price, never adds to a debt, and changes nothing if it's refused.
- Proved: a pot can be thrown just when there's clay, glaze and time for it, and it uses them up.
- Only tested: the market's prices, which pots go at half price, and the count of good pots that wins
  the game. So is that it can be won, which a simple player in moves.tests does.

**Trust changes only when a week ends, once, by the six rules** (trust.stet, trust_proof.stet,
week.stet).
- Proved: no move changes a trust. A week's end applies the six rules, going by the real grades. Its
  report lists just the trusts that changed, once each, with the old figure, the new one and the rule.
- Proved: unless a piece of theirs is compensated, only a loyal neighbor's trust falls, and never
  below 7.
- Proved: the next week's offers go by the new trust. No wary neighbor calls, every loyal one does, and
  so does the right number of friendly ones. A loyal neighbor's pieces are due next week or the week
  after, and any others this week or next.
- Proved: the formula for a fee moves it by 10% a point, to the nearest dollar. That offers use this
  formula is only tested. So is that trust leaves their compensation and number of pieces alone.
- Only tested: that the new figure under Neighbors doesn't give away the drift, and that older saves
  load with everyone at 5.

**No compensation comes by surprise** (warnings.stet, apprentice.stet).
- Proved: the warning before a week ends counts just the neighbors' pieces that are spoiled, at risk,
  or due and on the bench, and says which. It has one total for those at risk, and one for the rest.
- Proved: each piece that's then compensated was in that warning, with its owner, kind, shelf and
  price. No more is paid than the two totals together.
- Only tested: that the page shows this warning and waits for a yes, that a yes counts only if the game
  hasn't changed since, and that the question doesn't give away the drift. So are the counts in a
  promise and in the messages, and when the apprentice says that they won't lift pots.
- Proved: once the apprentice has packed the due pieces that they can, each stays in the kiln and safe
  while they pack the rest. It may be moved, and lose its prize.
- Only tested: that the apprentice packs anything at all, and packs every due piece that they would if
  the due pieces were alone on the bench. Over many test loads, putting those first costs less than one
  pot in fifty, though a single load can lose more.

**Undo takes back one move, and never a settled week or a replaced game** (history.stet, saves.stet).
- Proved: after a move that changes the game, Undo gives back just the game and the steps that there
  were before it. Redo then gives back just what Undo took.
- Proved: neither changes the week, the books or anyone's trust. The end of a week and New game leave
  nothing to undo or redo.
- Checked each time that a save is read: its steps lead to just the saved game. If they don't, or are
  damaged, they're dropped and the game is kept. So changing what a move does can cost a saved game
  that week's Undo.
- Only tested: that the steps are saved, and that all this holds across reloads, in two tabs, in one
  that missed another's save, and with the storage full or nearly full.

**A save that fails these checks is refused** (saves.stet, studio.stet). The page says so, and starts a
new game. Damage that passes them goes unnoticed.
- Checked each time that a save is read, and proved to hold after every move and week:
  - The pots fit the kiln, and the unsettled pieces are in the studio.
  - Clay and glaze aren't negative, and the hours are within the crew's.
  - Fees and compensation are above $0, and each trust is from 0 to 10.
  - An offer has 1 to 12 pieces, and is its owner's only one.
  - Each unsettled piece is due this week or next, or the week after if its owner is loyal.
  - The books have each past week once, and their total for the neighbors matches the settled pieces.
  - The last report lists no pot twice, and its lines add up to the books' total of that week's sales,
    rent and compensation.
- Checked when it's read: no number has more than nine digits. That real games stay within this, and
  that such a game can be played on without overflow, are only tested.
- Not checked: that the money or the trust was really earned, or that a held piece's prices are the
  ones that you agreed. Nor are the last report's heats, owners and changes of trust, or past weeks'
  wood, odd jobs, counts of pots and sales before the last week's.
- These checks use the tables. So making a kiln smaller, cutting a crew's hours or changing a kiln's
  `fame` would refuse old saves, unless they're migrated.

## Stet's parts

It uses the look, icons, tabs, dialog, toasts, tooltips, shortcuts, extra/data_table, and
extra/sortable's `dragging`. It leaves out `Sortable` itself, which orders a list, since a pot is
dropped at a point, and extra/undo, whose whole copies of the game would be too large to save. It also
leaves out menus, since the four tools fit in the header. The question before a firing is a plain list
and not a data_table, since it has nothing to sort or filter, and a card for each line would crowd a
phone. So are the two lists of trust, which have at most six short lines. The number of pieces to take
is the browser's own select, since its options are plain text.
