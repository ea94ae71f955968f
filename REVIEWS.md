# Reviews

## 2027-01-08, at a4b3e95

One small bug. No count, list or warning was wrong.

### The bug: untested glass is said to keep two colors clean

- **Input.** On a fresh page, pin Canary, Primrose and Kingfisher.
- **Right answer.** The two warnings that Primrose has never been tried, and no word that the colors stay clean. Primrose touches both and has no slip with either, so nobody knows whether it darkens them. SPEC.md says that an untested pair always reads as untested, and README.md that only slips say how a pair behaves. With Lagoon in the middle, which is known to darken Canary, the page does hold the remark back.
- **What it did.** It gave both warnings, and under them wrote "The glass between Canary and Kingfisher keeps them clean."

The remark also stands, unhedged, while a slip that contradicts it can't be read. That was seen on Canary, Clear and Kingfisher, with a saved slip that says Canary darkened with `"cleer"`.

### For the owner to decide

Each of these was seen, and could hurt her, but may be as intended.

1. **A saved slip that has lost a whole answer counts as a no, with no alert.** With `"cracked":true` taken out of her slip for Canary and Lapis, that wall reads "This wall sits quietly." The claims permit this. It takes a hand edit or another version of the page, since this one saves every answer. Should such a slip raise the alert?
2. **A crash can take the wall's latest changes, with no alert.** Pin Canary, wait 75 seconds, pin Primrose and Lapis, file a slip, and kill the browser a second later. The slip comes back, but the wall is Canary alone. Should the wall be kept as safely as the slips?
3. **After a failed save, another tab's save leaves this tab stuck.** Fill the storage, file a crack, free the storage, and file a slip in a second tab. "Save again" never works, as README.md says, but the alert doesn't tell her to enter the slip anew. The first tab doesn't show the second's slip, and a reload asks and then loses the crack. Should it keep both?
4. **Looking at another place can widen a tick for good.** On Canary and Delft, tick "Sits quietly" for the whole wall and "Cracked in testing" for Canary. Press "Replace Delft…" and then "Back to the outside". The wall is as it was, but the only tick is now the whole wall's "Cracked in testing". This follows README.md's rule for a lone color. Should the ticks come back?
5. **"Start over" doesn't ask, and Undo doesn't outlast a reload,** so the two together lose the wall.
6. **In a small phone's drawer of traits, Tab can land on a box that's hidden** behind "Show 60 bars". At 320 by 568 that's Opal and "Stays the same", and at 667 by 375 it's Violet and Medium. At 375 by 667 none is hidden.

### What was tried

All of it was on the built site, in Chromium. No other browser or screen reader was tried.

- About 2,400 random steps against a new model, written from README.md's rules: ticks, searches, places, pins, pins with clear, removals and undos, with and without slips of her own. Every count, tick, list and warning agreed after each step.
- 125 double clicks and double taps on the cards' pins, at each kind of place, and others on forms, "File the slip" and "Put clear between". None acted twice, nor did a held Enter.
- Slips with JSON or 400 letters for a note, and dates that were typed, impossible or in the future. Throwing two away from a sorted table, and putting them back. Escape and Back, again and again, on a half-written one.
- A second tab's changes, during a move by keyboard and while the page was left and then returned to. A full storage, a killed browser, and saved text with repeated names, nulls or 100,000 brackets.
- Searches with accents, curly quotes and wide letters, screens from 320 to 1366 wide, and turning a tablet with a drawer open.
- 5,000 slips of her own on a wall of eight, where a tick or a pin took under 0.2 s, and a form 0.5 s.
