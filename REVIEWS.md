# Reviews

## 2027-01-08, at bf500ad

### What I tried

I played the built site in Chromium, by mouse, keys and emulated touch, from 320 to 1400 px wide.

- Three random games, 590 weeks in all, beside a separate model of fit, heat, grades, prices,
  compensation and trust. They had about 1,500 attempted swaps, with Undo, Redo and reloads, and loads
  of up to 66 pots. The labels, forecasts, questions, reports and cash all agreed with the model.
- Double clicks, a held Enter, keys during a drag or behind a dialog, two tabs, New game, full storage,
  and saves that were cut short or edited.
- The apprentice with 1,000 pots on the bench, and the books with 1,490 pieces. Both were quick.

I found no wrong grade or sum, no overlap of pots, no piece settled twice and no panic.

### Bugs

**1. After a reload, an agreement can't be taken back.**
- Input: in a new game, press "Rent to Wren for $85" under Neighbors, and reload.
- Right: Undo takes the agreement back. README.md says "An agreement binds when its week ends, and until
  then Undo takes it back for free", and "Undo goes back as far as the start of the week". Its limits
  make no exception for a reload.
- Seen: it's still week 1, but Undo is disabled and Ctrl+Z does nothing. Letting the week pass then
  costs $160, and takes Wren from 5 to 2. Without a reload, one move in a second tab disables the first
  tab's Undo too, and neither tab can take the agreement back.

**2. On a touch screen 320 px wide, the title covers Undo.**
- Input: in a new game at that width, buy clay, and tap the word "Kiln" in the title.
- Right: Undo is in sight, and tapping the title does nothing. The owner uses the page at this width.
- Seen: "Kiln" is printed over Undo's arrow. The tap undid the purchase, and cash went from $110 to
  $120. At 360 px they're apart.

**3. On a phone, the five shelves' tabs run together.** This is only a matter of looks.
- Input: on a touch screen 360 px wide, have ten or more pots on each of the five carbide shelves.
- Right: each shelf's count and height can be read apart from the next one's.
- Seen: "16 pots, 10 cm18 pots, 10 cm20 pots, 10 cm19 pots, 10 cm24 pots, 10 cm". It's the same at
  320 px, where the row also has to be scrolled to read the fifth tab.

### For the owner to decide

- **Should the apprentice say why they left whole shelves empty?** In week 1, with an apprentice, take
  Inés's three bowls. From an empty kiln they pack all nine pots. If you first stand a cobalt mug on
  shelf 3 at (205, 195), they leave shelves 1 and 2 bare, and say that they "found no safe place for
  4 pots", three of them due. They won't lift your mug, but neither the message nor the limits say so.
- **Is Swap refused too often?** This bears on the question in README.md. In the two games with
  upgrades and crowded loads of mixed forms, 717 of 1,170 swaps of random pairs were refused. Each
  really didn't fit.
- **Should Page Up and Page Down work wherever the focus is, while you're choosing?** They work only from
  the shelf or a pot. On an empty shelf, S and then Tab lead to the Swap button, where Page Down leaves
  the shelf as it is. So it does after a click on a shelf's tab.

Three limits that the owner has already accepted are as README.md says:
- Killing the browser two seconds after a week ended brought that week back, with no notice.
- In week 1, a cobalt mug at (150, 210) is just inside the lit band, and its label says it's a second.
- A save that was edited to have about $100,000 was played on.

I didn't reproduce the limit on a due piece that needs other pots to lift its shelf.

## 2027-01-08, at 56c557f

The code is the same as in the review above, so its three bugs stand. I looked where it didn't.

### What I tried

I played the built site in Chromium. Touch, colors and a slow processor were emulated.

- Pinches, swipes, a canceled touch, right and middle drags, and the mouse wheel during a drag.
- Phones on their side, dark mode, forced colors, three other locales and Ctrl+Z on a Russian keyboard.
- Back to a page, or waking a frozen one, after another tab had fired. New game behind another tab's
  question, a reload or Escape during a firing, blocked storage, and the two older saves.
- Firings of 59, 60 and 100 good pots, sorting the books, and the message after a harmful upgrade.
- 1,620 loads by the apprentice, through the rules alone, over every kiln, shelving and burner. Asking
  them twice never packed more. At a sixth of the processor's speed, the page packed 85 pots in 0.4 s.

I found no wrong grade or sum, no lost save, no week settled twice and no panic.

### Bugs

**1. A quick pinch to zoom moves a pot.**
- Input: in a new game on a touch screen 390 px wide, take Wren's vase and stand it at (65, 170), where
  it's a prize. Put one finger on it, and another at (65, 290). Spread them up and down by 60 px each,
  in 8 steps 16 ms apart.
- Right: the page zooms, or at least the load stays as it is. The same pinch on bare shelf zooms, and so
  does one on the vase in 40 steps. On a full shelf, a finger can hardly miss a pot.
- Seen: the page doesn't zoom. The vase is at (65, 75), a second at 1310°, and the line under the shelf
  doesn't mention it. Fire does ask first, showing $160 owed, and Undo puts the vase back. It happened
  in four tries of four, but I had no real phone.

**2. While you're choosing a swap, the lit band can be two grades out.**
- Input: in a new game, buy tenmoku, throw a tenmoku vase, and stand it at (170, 150). Take Inés's bowls,
  and stand one on shelf 2 at (110, 75). Pick up the vase, press Swap, and go to shelf 2. The bowl's
  center is lit, at 1275°, where the band runs from 1260° to 1280°. Choose the bowl.
- Right: a place that's lit suits the held pot. README.md says that "the band where the glaze does best
  lights up", and allows only that "at its edge a pot can be a grade lower".
- Seen: the vase is a second at 1293°. That heat is right, since the swap lowers shelf 2 by 18 cm, but
  the band had shown a prize there.

**3. With high-contrast colors, the name of whatever is chosen can hardly be read.** This is only looks.
- Input: turn on `forced-colors: active`, as Windows' contrast themes do. In a new game, pick up a
  honey mug.
- Right: the chosen form, glaze and pile are as easy to read as the others.
- Seen: "Bowl", "Cobalt", "Honey mug" and "×2" are white on pale peach, or black on dark brown in the dark
  theme. The open shelf's "empty" is gray on its highlight, and the key to the heat has no colors.

### For the owner to decide

- **May the apprentice give up a due piece's prize, to fit in other pots?** They move due pieces that
  they've already packed, and keep them safe but not always prizes. That now costs trust. Load the game
  that `busy_studio` in apprentice.tests makes from the first kiln, shelves and burner, an apprentice, no
  pots and the seed 292. With only the due pieces on the bench, Wren's four honey bowls are all prizes,
  and Wren goes from 5 to 7. With everything there, one is fine at 1159°, and Wren goes to 6. A due
  piece lost its prize in 59 of 1,459 loads that had one packed, and in 25 a neighbor lost "up 2".
  README.md says that the apprentice "uses the room that's left", and that no due piece "loses its place
  in the kiln". The claim only says that it stays somewhere in the kiln.
- **Should a swipe that starts on a packed pot scroll the page?** It drags the pot at once, though a
  finger has to rest on a pile to lift from the bench. Swiping up 60 px from the vase in bug 1 makes it a
  second. On a phone on its side, at 667 × 375, the shelf is taller than the screen. The page also
  doesn't scroll during a drag, so from the bench only the shelf's front can be reached, except by taps.

The accepted limit that the apprentice doesn't try every arrangement was seldom felt in one way that I
measured. Of 290 loads that left a due piece out, 2 still had a safe gap for it.
