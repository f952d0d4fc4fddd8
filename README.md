# One Full Kiln

A pottery game in HTML and SVG. A firing takes a week's wood, whether it holds six mugs or sixty.
You start with the six, and win by bringing sixty good pots out of one firing.

It's written in Stet, whose pages are experimental. It has only been tried in Chromium.

    stet run --watch    # serves it, and needs Node 22.15 or later
    stet test
    stet prove

## How to play

Each week:

1. **Throw.** Buy clay and glazes, and make what the market wants. Extras sell at half price.
2. **Rent.** Take in the neighbors' pieces. One that comes out fine or better goes back to its
   owner, who pays the rent. If it's spoiled, or isn't fired by its week, you pay them instead.
3. **Pack.** Click or drag pots from the bench to a shelf. The band where the glaze does best lights
   up, and the pot slides into the nearest gap. The tallest pot sets a shelf's height, and lifts the
   shelves above it into cooler air. The keys are under "How to play".
4. **Fire.** The whole kiln runs a little hotter or cooler than forecast. Or leave it empty, save the
   wood, and earn a little from odd jobs.
5. **Grow.** Buy thinner shelves, better burners, more hands and a larger kiln. An apprentice can
   pack whatever you leave on the bench.

Wood and compensation can put you in debt, which stops you from buying but never ends the game.
Undo goes back as far as the start of the week, and can take back an agreement made in it. The game
is saved in the browser after each move.

## The rules, and what's proved

The rules are in site/src/rules, which has no vars or views. The proofs cover calls that return, and
don't show that the page never panics.

**Pots never overlap or exceed their shelf's headroom** (kiln.stet).
- Proved, of every kiln: each footprint is on a shelf, and no point is under two pots. A shelf's
  headroom is the height of its tallest pot, and no rim is above the next shelf or the roof.
- Only tested: that a pot which fits is let in, and the searches for a gap.

**A pot's grade follows from its glaze and the heat where it stood** (pots.stet, firing.stet).
- Proved: each pot in the kiln is fired at the forecast for its place, plus a drift that's within the
  burner's limit. The grade goes by how far that is from the glaze's ideal, and a nearer heat never
  lowers a pot's value. A pot that's forecast to be good, and not at risk, survives any such drift.
- Only tested: the forecast itself, listing the fired pots in the report, and what the market pays.

**Every neighbor's piece is returned or compensated at the agreed price, exactly once**
(ledger.stet, studio.stet).
- Proved: a piece is entered in the ledger on the terms that were offered. It's in the studio for
  just as long as it's unsettled, which is never past its week. It's returned if it came out fine or
  better, and is otherwise compensated. No move or later week changes its terms or its settlement.
- Only tested: that all of an offer's pieces are entered, that each is in just one week's report, and
  that the cash changes by the agreed price. Cash is worked out from the ledger, which has one
  outcome for each piece.

All that the page shows and does is only tested: its figures and drawings, dragging, touch, keys,
Undo, reloads, two tabs at once, and refusing a saved game whose pots overlap. So is that the game
can be won, which a simple player in moves.tests does.

## Stet's parts

It uses the look, icons, tabs, dialog, toasts, tooltips, shortcuts, extra/data_table, extra/undo, and
extra/sortable's `dragging`. It leaves out `Sortable` itself, which orders a list, since a pot is
dropped at a point. It also leaves out menus, since the four tools fit in the header.
