# Reviews

## 2027-01-08, at bf500ad

### What I tried

I played the built site in Chromium, by mouse, keys and emulated touch, from 320 to 1400 px wide.

- Three random games, 590 weeks in all, beside a separate model of fit, heat, grades, prices,
  compensation and trust. They had about 1,500 attempted swaps, with Undo, Redo and reloads, and loads
  of up to 66 pots. The labels, forecasts, questions, reports and cash all agreed with the model.
- Double clicks, a held Enter, keys during a drag or behind a dialog, two tabs, New game, full storage,
  and saves that were cut short or edited.
- The apprentice with 1,000 pots on the bench, and the books with 1,490 pieces. Both were quick.

I found no wrong grade or sum, no overlap of pots, no piece settled twice and no panic.

### Bugs

**1. After a reload, an agreement can't be taken back.**
- Input: in a new game, press "Rent to Wren for $85" under Neighbors, and reload.
- Right: Undo takes the agreement back. README.md says "An agreement binds when its week ends, and until
  then Undo takes it back for free", and "Undo goes back as far as the start of the week". Its limits
  make no exception for a reload.
- Seen: it's still week 1, but Undo is disabled and Ctrl+Z does nothing. Letting the week pass then
  costs $160, and takes Wren from 5 to 2. Without a reload, one move in a second tab disables the first
  tab's Undo too, and neither tab can take the agreement back.

**2. On a touch screen 320 px wide, the title covers Undo.**
- Input: in a new game at that width, buy clay, and tap the word "Kiln" in the title.
- Right: Undo is in sight, and tapping the title does nothing. The owner uses the page at this width.
- Seen: "Kiln" is printed over Undo's arrow. The tap undid the purchase, and cash went from $110 to
  $120. At 360 px they're apart.

**3. On a phone, the five shelves' tabs run together.** This is only a matter of looks.
- Input: on a touch screen 360 px wide, have ten or more pots on each of the five carbide shelves.
- Right: each shelf's count and height can be read apart from the next one's.
- Seen: "16 pots, 10 cm18 pots, 10 cm20 pots, 10 cm19 pots, 10 cm24 pots, 10 cm". It's the same at
  320 px, where the row also has to be scrolled to read the fifth tab.

### For the owner to decide

- **Should the apprentice say why they left whole shelves empty?** In week 1, with an apprentice, take
  Inés's three bowls. From an empty kiln they pack all nine pots. If you first stand a cobalt mug on
  shelf 3 at (205, 195), they leave shelves 1 and 2 bare, and say that they "found no safe place for
  4 pots", three of them due. They won't lift your mug, but neither the message nor the limits say so.
- **Is Swap refused too often?** This bears on the question in README.md. In the two games with
  upgrades and crowded loads of mixed forms, 717 of 1,170 swaps of random pairs were refused. Each
  really didn't fit.
- **Should Page Up and Page Down work wherever the focus is, while you're choosing?** They work only from
  the shelf or a pot. On an empty shelf, S and then Tab lead to the Swap button, where Page Down leaves
  the shelf as it is. So it does after a click on a shelf's tab.

Three limits that the owner has already accepted are as README.md says:
- Killing the browser two seconds after a week ended brought that week back, with no notice.
- In week 1, a cobalt mug at (150, 210) is just inside the lit band, and its label says it's a second.
- A save that was edited to have about $100,000 was played on.

I didn't reproduce the limit on a due piece that needs other pots to lift its shelf.
