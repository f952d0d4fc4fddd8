# One Full Kiln

One Full Kiln is a pottery game for the browser. A firing takes a week's wood, whether it holds six
mugs or sixty. Each week you throw pots, rent the spare room to your neighbors, pack the kiln so
that each glaze gets the heat that suits it, and fire. Profits buy thinner shelves, better burners,
more hands and a larger kiln. You start with six mugs, and win by bringing sixty fine or prize pots
out of one firing.

## Running it

It's written in Stet, whose pages are experimental, and has only been tried in Chromium.

    stet run --watch    # serves it at http://127.0.0.1:8080, and needs Node 22.15 or later
    stet test
    stet prove

## A first week

Every new game begins with the same week, and $120.

1. Under Wheel, choose Honey, and press "Throw one honey bowl".
2. Under Neighbors, choose "2 of 4" in Tomo's offer, and press "Rent to Tomo for $32".
3. Pack the shelves in this order. Click a pile on the bench, and then click in the band that lights
   up on the shelf. Any place will do where the pot's label shows a heat in its range.

   | Shelf | Pots                    | Where                             | Heat          |
   |-------|-------------------------|-----------------------------------|---------------|
   | 1     | Tomo's two tenmoku mugs | at the top and bottom edges       | 1265 to 1275° |
   | 1     | two honey mugs          | at the bottom and right edges     | 1175 to 1185° |
   | 2     | two celadon mugs        | at the top and bottom edges       | 1245 to 1255° |
   | 2     | the honey bowl          | halfway down, right of the middle | 1175 to 1185° |
   | 3     | two cobalt mugs         | at the top and bottom edges       | 1225 to 1235° |

4. The forecast shows nine prizes, and a profit of $55. Press "Fire 9 pots".
5. The fire runs 3° hot, and all nine are prizes. Your pots bring $173, Tomo pays $32, and the wood
   costs $150. Tomo's trust goes from 5 to 7.
6. Press "On to week 2". You have $175.

## What's proved, and what's only tested

Three rules are proved for every game:
- Pots never overlap, or exceed their shelf's headroom.
- Each pot's grade follows from its glaze and the heat where it stood.
- Every neighbor's piece is returned or compensated at the agreed price, exactly once.

Each subject below marks what else is proved. **A rule that isn't marked as proved is only tested.**
A *move* there is buying, throwing, taking an offer or packing. The proofs all have these gaps:
- The page is only tested. That covers its figures, drawings and messages, dragging, touch, keys,
  saving, reloads and two tabs at once, and that each button and move calls the right rule and goes
  ahead when it should.
- The forecast is only tested, against a plain model, for every kiln, shelving and burner. The
  proofs about grades, warnings, trust and the apprentice all use it, so they wouldn't catch a wrong
  one.
- The proofs would still pass if the kiln turned away a pot or a swap that had just enough room.
- They take the tables of sizes, prices and heats as given, and don't show that the page never
  panics or hangs.

## The rules

### Money

You can fire the kiln, or leave it empty, save the wood and earn a little from odd jobs. Pots beyond
what the market wants sell at half price. Wood and compensation can put you in debt, which stops you
from buying but never ends the game.

- **Proved:** A move costs just its price, never adds to a debt, and changes nothing if it's
  refused. A pot can be thrown just when there's clay, glaze and time for it, and it uses them up.
- **Proved:** A week's report has one line for each pot that was fired or piece that was settled,
  and no others. A neighbor's piece has its owner, and the agreed fee or compensation. Your own pot
  gets the market's price or half of it, and a waster gets nothing.
- **Proved:** A week's end changes the cash by just those lines, and the wood or the pay for odd
  jobs. The books have that as the week's profit. Over the whole game, their total for the neighbors
  is all the fees for returned pieces, less all compensation.
- The market's prices, which pots go at half price, the count of good pots, and that the game can be
  won are only tested.

### Packing

Click or drag a pot to a shelf, and it slides into the nearest gap. "How to play" lists the keys. On
a touch screen, a swipe scrolls and a pinch zooms wherever they start, and neither changes the load.
To drag a pot there, rest a finger on it for a quarter of a second, within 5 pixels. It stays where
it was if you let go without sliding, or a second finger touches.

- **Proved:** Each pot stands wholly on a shelf, and no two overlap. A shelf's headroom is the
  height of its tallest pot, and the next shelf rests just there. No rim is above that shelf or the
  roof.
- **Proved:** An upgrade that's paid for is fitted, and leaves every pot in its place on its shelf.

### Swapping

While you hold a pot, press Swap or S, and choose any other packed pot on any shelf. By keys, Page
Up and Page Down change shelves, Tab goes from pot to pot, and Enter or Space chooses. A swap is one
move, which is free, doesn't ask first even if it worsens a grade, and leaves your hand empty.

While you're choosing, the line under the shelf says so, packed pots can't be dragged, and choosing
bare shelf or the held pot does nothing. Pressing Swap again stops the choosing and keeps the pot in
hand. Letting go of the pot stops it too. So does having no other pot in the kiln, which disables
Swap.

Nothing slides to make room. If a pot would overlap another, hang over an edge or lift the stack
into the roof, the swap is refused, the line says why, and you can choose again.

- **Proved:** Each pot takes exactly the other's shelf and center, or its place on the bench. No
  other pot moves, and no form, glaze, owner, terms or cash changes.
- **Proved:** A swap is made just when the result passes the kiln's own test of what fits.

### Heat and grades

A tall pot lifts the shelves above it into cooler air, and the whole kiln drifts a little hotter or
cooler than forecast. A packed pot is *spoiled* if it's forecast to be a second or a waster, *at
risk* if only the drift could make it one, and otherwise *safe*. While you hold a pot, the band
where its glaze does best lights up.

- **Proved:** Each pot is fired at the forecast for its place, plus a drift within the burner's
  limit. Its grade goes by how far that is from its glaze's ideal, and a nearer heat never lowers
  its value. A safe pot comes out fine or better. No move or new week changes a pot's form or glaze.
- **Proved:** A shelf's base heat falls in proportion to how far up the kiln it stands. That its
  pots get cooler too is part of the forecast, and is only tested.
- **Proved:** The band goes by the heat that its shelf will have, once the held pot is set down or
  swapped there. While you choose a swap, it's out just when an allowed swap there would raise or
  lower the shelf. That it's drawn where that heat gives a prize, and that the line says why it's
  out, are only tested.

### The neighbors' pieces

You can take from one to all of an offer's pieces. The rest stay on offer until the week ends, and
any more that you take join the same promise. A piece that comes out fine or better goes back to its
owner, who pays the fee. If it doesn't, or isn't fired by its week, you pay the compensation
instead.

- **Proved:** Just as many pieces arrive as you took, on the terms that were offered. The rest stay
  on offer on those terms, and the week's end binds you to none of them.
- **Proved:** A piece stays in the studio until it's settled, as above, which is never later than
  its week. It's never sold, and no move or later week changes its terms or its settlement.

### Warnings

Ending the week asks first just when a neighbor's piece is spoiled, at risk, or due and on the
bench. A yes counts only if the game hasn't changed since. A promise under Neighbors counts its
pieces that are spoiled or at risk, and looks done only when all are in the kiln and safe. An
upgrade doesn't ask first. If it makes packed pots less safe, a message counts them, and those that
are neighbors', and goes when the game next changes. Neither the question nor the forecast of trust
gives away the drift.

- **Proved:** The warning behind that question counts just those pieces, and says which is which. It
  has one total for those at risk, and one for the rest, which is owed if the forecast holds.
- **Proved:** Each piece that's then compensated was in the warning, with its owner, kind, shelf and
  price. No more is paid than the two totals together.

### Trust

Each of the six neighbors has a trust from 0 to 10, which starts at 5. They're *wary* at 0 to 2,
*friendly* at 3 to 7, and *loyal* at 8 to 10. When a week ends, fired or not, the first of these
that fits applies. It goes by the pieces that were settled in that week, and their real grades.

1. If any piece of theirs was compensated, it falls by 3, however many there were.
2. If some were returned, and all of those were prizes, it rises by 2.
3. If some were returned, it rises by 1 if it's below 7, and otherwise stays.
4. If they're wary, it rises by 1.
5. If they're loyal, and you hold no piece of theirs, it falls by 1.
6. Otherwise it stays.

The Neighbors tab shows each trust, its word, its effect on fees, and any new figure that the
forecast would give. Trust changes neither an offer's compensation nor its number of pieces, so a
loyal neighbor's fee may exceed the compensation.

- **Proved:** No move changes a trust. A week's end applies the six rules, stopping at 0 and at 10,
  and its report lists just the trusts that changed, once each, with both figures and the rule.
  Unless a piece of theirs is compensated, only a loyal neighbor's trust falls, and never below 7.
- **Proved:** The next week's offers go by the new trust. No wary neighbor calls, and every loyal
  one does. So do three friendly ones for the backyard kiln, four for the brick arch and five for
  the hill kiln, or all if there are fewer. A loyal neighbor's pieces are due next week or the week
  after, and any others this week or next.
- **Proved:** The formula for a fee moves it by 10% for each point above or below 5, to the nearest
  dollar, with halves going up. That offers use this formula is only tested.

### The apprentice

An apprentice packs what you leave on the bench. They first pack the pieces that are due this week,
as if nothing else were there, and then use the room that's left. They won't lift pots that were
packed before you asked, so they may leave the shelves beneath those bare. Their message counts the
pots and the due pieces that stay out. If one of those is too tall for such a shelf, it asks you to
unpack the upper shelves.

- **Proved:** Whatever they pack is safe, and the pots that were there keep their places and their
  heat. A later move, such as an upgrade, can still change that heat.
- **Proved:** Once they've packed the due pieces that they can, each stays in the kiln and safe
  while they pack the rest. It may be moved, and lose its prize.
- That they pack anything at all is only tested. Over many test loads, putting the due pieces first
  costs less than one pot in fifty, though a single load can lose more.

### Undo

Undo takes back the game's moves one at a time, newest first, as far as the start of the week. It
works across reloads, whichever tab made them. So an agreement binds only when its week ends, and
until then Undo takes it back for free. Redo is for the tab that undid the move. A reload forgets
it, and so does any change in another tab.

If the browser has room for the game but not its steps, the game is saved alone. That tab can still
undo, until it's reloaded or another tab changes the game. A save's steps are checked each time that
it's read. If they're damaged, or don't lead to just the saved game, they're dropped and the game is
kept. So a change to what a move does can cost a saved game that week's Undo.

- **Proved:** After a move that changes the game, Undo gives back just the game and the steps that
  there were before it. Redo then gives back just what Undo took.
- **Proved:** Neither changes the week, the books or anyone's trust. The end of a week and New game
  leave nothing to undo or redo.

### Saving

The game is saved in the browser after each move, and every tab shares it. Older saves load, with no
steps if they kept none, and with everyone at 5 and no change in the last report if they're from
before trust. A save is checked each time that it's read. If it breaks a rule below, or has a number
of more than nine digits, the page says so and starts a new game. That real games stay within nine
digits, and can then be played on without overflow, is only tested.

- **Proved:** Every move and week keeps these rules.
  - The pots fit the kiln, and the unsettled pieces are in the studio.
  - Clay and glaze aren't negative, and the hours are within the crew's.
  - Fees and compensation are above $0, and each trust is from 0 to 10.
  - An offer has 1 to 12 pieces, and is its owner's only one.
  - Each unsettled piece is due this week or next, or the week after if its owner is loyal.
  - The books have each past week once, and their total for the neighbors matches the settled
    pieces.
  - The last report lists no pot twice, and its lines add up to that week's sales, rent and
    compensation in the books.
- **Proved:** If another tab has changed the game, a move still takes pieces only on terms that you
  saw, and packs or unpacks only the kiln that you saw. This relies on the page to say what you saw.

## Limits

- A pot whose center is well inside the lit band is forecast a prize, but at the edge it can be a
  grade lower. Its own label is exact.
- The page doesn't scroll during a drag, so use taps to reach a place that's out of sight.
- Page Up and Page Down work only from the shelf or a pot.
- From 320 px wide up, by touch or mouse, no words cover a button or other words. Dialogs, passing
  messages and the pot in your hand do float over what's behind them.
- In high-contrast colors, the names of the chosen form, glaze and pile are hard to read.
- The apprentice doesn't try every arrangement. A due piece that they couldn't pack by itself, such
  as one that needs other pots to lift its shelf into cooler air, gets first pick of each shelf. But
  they don't choose the shelves' heights to suit it.
- A browser crash may lose the last minute of play.
- A save that was damaged or edited to cheat is played on if it passes the checks. They don't ask
  whether the money or the trust was earned, or whether a held piece's prices are the ones that you
  agreed. Nor do they cover the last report's heats, owners and changes of trust, past weeks' wood,
  odd jobs and counts of pots, or the sales before the last week's.
- Those checks use the tables. So making a kiln smaller, cutting a crew's hours or changing a kiln's
  `fame` would refuse old saves, unless they're migrated.

## The code

The rules are in site/src/rules, which has no vars or views. Start at studio.stet, which is the
whole game. A claim stands beside the code that it's about, and the longer proofs are in the files
that end in _proof.stet. In site/src, game.stet keeps the saved game, hand.stet keeps the pot in
hand, and views/ draws the page.

Tests stand beside their code, or have their subject's name, as undo.tests does. The studios that
they start from are in rules/studio.tests, and the steps that page tests share are in player.tests.

Of Stet's parts, the page uses the look, icons, tabs, dialog, toasts, tooltips, shortcuts,
extra/data_table, and extra/sortable's `dragging`. It leaves out `Sortable` itself, since a pot is
dropped at a point and not into a list, and extra/undo, whose whole copies of the game would be too
large to save. It needs no menus, since the four tools fit in the header. The question before a
firing and the two lists of trust are plain lists, since they have nothing to sort or filter, and a
data_table's cards would crowd a phone. The number of pieces to take is the browser's own select,
since its options are plain text.
