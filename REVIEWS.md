# Reviews

## 2027-01-08, at a4b3e95

One small bug. No count, list or warning was wrong.

### The bug: untested glass is said to keep two colors clean

- **Input.** On a fresh page, pin Canary, Primrose and Kingfisher.
- **Right answer.** The two warnings that Primrose has never been tried, and no word that the colors stay clean. Primrose touches both and has no slip with either, so nobody knows whether it darkens them. SPEC.md says that an untested pair always reads as untested, and README.md that only slips say how a pair behaves. With Lagoon in the middle, which is known to darken Canary, the page does hold the remark back.
- **What it did.** It gave both warnings, and under them wrote "The glass between Canary and Kingfisher keeps them clean."

The remark also stands, unhedged, while a slip that contradicts it can't be read. That was seen on Canary, Clear and Kingfisher, with a saved slip that says Canary darkened with `"cleer"`.

### For the owner to decide

Each of these was seen, and could hurt her, but may be as intended.

1. **A saved slip that has lost a whole answer counts as a no, with no alert.** With `"cracked":true` taken out of her slip for Canary and Lapis, that wall reads "This wall sits quietly." The claims permit this. It takes a hand edit or another version of the page, since this one saves every answer. Should such a slip raise the alert?
2. **A crash can take the wall's latest changes, with no alert.** Pin Canary, wait 75 seconds, pin Primrose and Lapis, file a slip, and kill the browser a second later. The slip comes back, but the wall is Canary alone. Should the wall be kept as safely as the slips?
3. **After a failed save, another tab's save leaves this tab stuck.** Fill the storage, file a crack, free the storage, and file a slip in a second tab. "Save again" never works, as README.md says, but the alert doesn't tell her to enter the slip anew. The first tab doesn't show the second's slip, and a reload asks and then loses the crack. Should it keep both?
4. **Looking at another place can widen a tick for good.** On Canary and Delft, tick "Sits quietly" for the whole wall and "Cracked in testing" for Canary. Press "Replace Delft…" and then "Back to the outside". The wall is as it was, but the only tick is now the whole wall's "Cracked in testing". This follows README.md's rule for a lone color. Should the ticks come back?
5. **"Start over" doesn't ask, and Undo doesn't outlast a reload,** so the two together lose the wall.
6. **In a small phone's drawer of traits, Tab can land on a box that's hidden** behind "Show 60 bars". At 320 by 568 that's Opal and "Stays the same", and at 667 by 375 it's Violet and Medium. At 375 by 667 none is hidden.

### What was tried

All of it was on the built site, in Chromium. No other browser or screen reader was tried.

- About 2,400 random steps against a new model, written from README.md's rules: ticks, searches, places, pins, pins with clear, removals and undos, with and without slips of her own. Every count, tick, list and warning agreed after each step.
- 125 double clicks and double taps on the cards' pins, at each kind of place, and others on forms, "File the slip" and "Put clear between". None acted twice, nor did a held Enter.
- Slips with JSON or 400 letters for a note, and dates that were typed, impossible or in the future. Throwing two away from a sorted table, and putting them back. Escape and Back, again and again, on a half-written one.
- A second tab's changes, during a move by keyboard and while the page was left and then returned to. A full storage, a killed browser, and saved text with repeated names, nulls or 100,000 brackets.
- Searches with accents, curly quotes and wide letters, screens from 320 to 1366 wide, and turning a tablet with a drawer open.
- 5,000 slips of her own on a wall of eight, where a tick or a pin took under 0.2 s, and a form 0.5 s.

## 2027-01-08, a second look, at ec9ca47

One more small bug. Again no count, list or warning was wrong. The bug above is still open.

### The bug: by keyboard, the next move can take the wrong layer of clear

- **Input.** On a fresh page, pin Canary, Clear, Kingfisher and Clear. On layer 4's handle press Space, Up three times, and Space. The wall is now Clear, Canary, Clear, Kingfisher. To bring that same layer back out by one, press Space, Down and Space.
- **Right answer.** Canary, Clear, Clear, Kingfisher, with no warning. The focus should stay on the layer that she dropped, as it does for a bar that's in the wall just once. The page itself announces "Dropped Clear, 1 of 4".
- **What it did.** The drop left the focus on the other Clear, in layer 3, whose handle is also called "Move Clear". So the second move took the clear from between the two colors, and gave Clear, Canary, Kingfisher, Clear, where Canary and Kingfisher darken. The page does warn of that, and Undo brings the wall back.

### For the owner to decide

Each of these was seen, and could hurt her, but may be as intended.

1. **A damaged wall is praised without a hedge.** Save Canary, Delft and Lapis, which cracks, with Delft spelled `"delf"`. The panel reads "This wall sits quietly." The alert that layers may be missing is at the top of the page, where a phone's drawer covers it. Should the praise be hedged, as it is for a slip that can't be read?
2. **Throwing away a damaged wall's text is final.** It doesn't ask, Undo stays off, and there's no "Put it back" as there is for an unreadable slip. That text is the only record of the missing layers.
3. **Zoomed far in, a form's past pairings can't be read.** In a window of 455 by 217, which is a small laptop's at 300%, they scroll in a strip 25 pixels high. At 341 by 162, or 400%, none of them shows. At 200% they get 133 pixels.
4. **Shift+Tab can land on a behavior's box that's hidden under the headings.** At 1366 by 768, with eight colors pinned, go back from the last line of boxes. The first two lines stay hidden while they have the focus, and Space ticks a box that she can't see. It didn't happen with six colors.

### What was tried

All of it was on the built site, in Chromium, with phones and zoom emulated. No other browser or screen reader was tried.

- All 60 forms, scrolled to the end on a laptop and on a phone. Each of the 809 slips reads the same from both of its bars, and every other bar is under "Never tried". On each of the 60 walls of one layer, every card's tags agreed with those forms.
- 200 moves by keyboard in 40 random walls, most with repeated bars. The order, the warnings, and the layers that each stain, crack and question mark is drawn on all agreed with the forms. Also dragging by mouse and by finger, moving by taps, and pinning while a layer is lifted.
- Storage that's blocked, site data cleared under an open tab, a slip filed while another tab was frozen, a slip thrown away just before a crash, and "Save again" on a wall that another tab has changed. None lost anything without warning, or brought back a slip that she had thrown away.
- Links to a form with odd parameters, quick Escapes, Back and Forward over a half-written slip, and coming back to the page from another.
- Five languages in five time zones from UTC−11 to UTC+14, years of two digits, notes with emoji, markup and control characters, a search typed by an input method, and dark mode.
- Long walls. A tick, a pin, a removal or an undo took up to 0.3 s on 30 layers, and 1.1 s on 60.
