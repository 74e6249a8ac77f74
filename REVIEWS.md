# Reviews

## 2027-01-09, after Snap (83323b9)

One small bug, in a button's words. I found no wrong count of sugar, stars or coins, no lost stick
and no panic.

### What I tried

- **The rules,** on 49,000 ticks of random presses and 549 snaps, against plain models of the total,
  the exposed faces, what hangs on and which crystal is snapped. They always agreed.
- **The built page in Chromium,** by keys, mouse and touch: held keys, double clicks, keys in a dialog,
  odd day numbers, a whole market day, an Undo behind each of three dialogs, a stick eaten in two tabs
  and brought back in both, unreadable stars, and a string of 5,208 grains snapped bare.
- **The layout,** at 499 window sizes, for six orders, free play and two market days, by mouse and by touch.

I didn't try a real phone or another browser, and heard no sound.

### Bugs

1. **"All filled! Play freely" can show with seven orders still open.**
   - Input: in a new game, fill First Taste, but don't serve it. Choose Lime in Orders, and dip for a
     second. Press Undo, which brings First Taste back, and then Serve it. While its dialog is open,
     press the Undo that's still up.
   - Right answer: the dialog's button doesn't say that all are filled, since only one order is.
   - What it did: the button changed from "Next order" to "All filled! Play freely". Nothing was lost.

### For the owner to decide

1. **A snap can spoil the Hoarfrost that it's meant to save.** The frost on the big crystal falls with
   it, as the spec's third rule requires. One string went from 98 tiny and 1 large to 87 and none,
   which is short of 90, and lost its star too. In 26 first snaps, up to 14 tiny crystals fell, and that
   left two strings short. README.md gives the rule, but neither the tooltip nor Hoarfrost's tip does.
2. **On a touch screen, nothing says what Snap costs.** Neither a tap nor a long press showed its
   tooltip, and the long press snapped. There's no Undo.
3. **An ordinary brief dip can cost "Drop only tiny ones", with no warning.** README.md says that this
   takes hovering at the surface. On `Batch(25)`, hold the button while the clock is in 15..132,
   152..164, 259..377, 399..411, 493..613 and 632..644, leaving out each end. The last is a warm dip of
   0.6 seconds, and drops 21 grains of a crystal of 149, with the string's heat at 10 of 48. It's rare:
   I saw it once in over 12,000 brief dips, and never in 540 hovers.
4. **A long shelf slows the game.** With 100 sticks of 110 crystals, the page opened in 1.3 seconds and
   dipped at 50 frames a second. With 300 that was 2.9 and 34, and with 1,000 it was 13 and 16, all
   without a GPU. The stove kept time. Each sale adds a stick, and they can only be eaten one by one.
5. **A reload doesn't ask about a string that's behind an Undo.** Grow one, press Start over and
   reload, and it's gone.
6. **Snap can be out of reach in a short window.** At 568 by 430, which is no phone's size that I know,
   it's cut off or has to be scrolled to on most tickets. On a phone on its side at 568 by 320, two
   Undos cover part of it, and three cover its middle.
7. **The time star allows almost a second more than it says.** First Taste, served at 25.9 seconds,
   is "Done within 0:25". That agrees with the ticket's clock, which rounds down.
8. **Very large pieces are drawn through the pot's floor,** as when that string of 5,208 grains, whose
   biggest crystal had 2,427, was snapped bare.
