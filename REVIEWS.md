# Reviews

## 2027-01-09, after Snap (83323b9)

One small bug, in a button's words. I found no wrong count of sugar, stars or coins, no lost stick
and no panic.

### What I tried

- **The rules,** on 49,000 ticks of random presses and 549 snaps, against plain models of the total,
  the exposed faces, what hangs on and which crystal is snapped. They always agreed.
- **The built page in Chromium,** by keys, mouse and touch: held keys, double clicks, keys in a dialog,
  odd day numbers, a whole market day, an Undo behind each of three dialogs, a stick eaten in two tabs
  and brought back in both, unreadable stars, and a string of 5,208 grains snapped bare.
- **The layout,** at 499 window sizes, for six orders, free play and two market days, by mouse and by touch.

I didn't try a real phone or another browser, and heard no sound.

### Bugs

1. **"All filled! Play freely" can show with seven orders still open.**
   - Input: in a new game, fill First Taste, but don't serve it. Choose Lime in Orders, and dip for a
     second. Press Undo, which brings First Taste back, and then Serve it. While its dialog is open,
     press the Undo that's still up.
   - Right answer: the dialog's button doesn't say that all are filled, since only one order is.
   - What it did: the button changed from "Next order" to "All filled! Play freely". Nothing was lost.

### For the owner to decide

1. **A snap can spoil the Hoarfrost that it's meant to save.** The frost on the big crystal falls with
   it, as the spec's third rule requires. One string went from 98 tiny and 1 large to 87 and none,
   which is short of 90, and lost its star too. In 26 first snaps, up to 14 tiny crystals fell, and that
   left two strings short. README.md gives the rule, but neither the tooltip nor Hoarfrost's tip does.
2. **On a touch screen, nothing says what Snap costs.** Neither a tap nor a long press showed its
   tooltip, and the long press snapped. There's no Undo.
3. **An ordinary brief dip can cost "Drop only tiny ones", with no warning.** README.md says that this
   takes hovering at the surface. On `Batch(25)`, hold the button while the clock is in 15..132,
   152..164, 259..377, 399..411, 493..613 and 632..644, leaving out each end. The last is a warm dip of
   0.6 seconds, and drops 21 grains of a crystal of 149, with the string's heat at 10 of 48. It's rare:
   I saw it once in over 12,000 brief dips, and never in 540 hovers.
4. **A long shelf slows the game.** With 100 sticks of 110 crystals, the page opened in 1.3 seconds and
   dipped at 50 frames a second. With 300 that was 2.9 and 34, and with 1,000 it was 13 and 16, all
   without a GPU. The stove kept time. Each sale adds a stick, and they can only be eaten one by one.
5. **A reload doesn't ask about a string that's behind an Undo.** Grow one, press Start over and
   reload, and it's gone.
6. **Snap can be out of reach in a short window.** At 568 by 430, which is no phone's size that I know,
   it's cut off or has to be scrolled to on most tickets. On a phone on its side at 568 by 320, two
   Undos cover part of it, and three cover its middle.
7. **The time star allows almost a second more than it says.** First Taste, served at 25.9 seconds,
   is "Done within 0:25". That agrees with the ticket's clock, which rounds down.
8. **Very large pieces are drawn through the pot's floor,** as when that string of 5,208 grains, whose
   biggest crystal had 2,427, was snapped bare.

## 2027-01-09, a second look (960d37c)

The code is as it was for the review above, so I looked where that didn't. One small bug, in the
picture. I found no wrong count of sugar, stars or coins, no lost stick and no panic.

### What I tried

- **Trouble in the browser,** on the built page in Chromium: a kill just after a serve and after a sale,
  storage that's full or refused, a graphics reset, leaving and coming Back, and a shelf that was saved
  by the build from before the market.
- **Stray presses:** a second tap on Orders or Undo, a finger that slides off Sell, dips that run on past
  0:00, and keys in a dialog after its Undo had the focus. Also Caps Lock, and French and Russian keys.
- **Other machines:** a CPU that's four and six times slower, which kept 15 frames a second or more, and
  a default font of 20 and 24 pixels. One dip of 20 minutes didn't slow the game.
- **Two gaps that README.md names,** with the player from player.tests. Over pots with 1,000, 3,000 and
  5,000 grains at the bottom, it served all 144 full-size customers in time. On 160 strings, 20 of 8,554
  crystals were cut in two, and none counted as large only by its two parts together.

I didn't try a real phone, a real GPU or another browser, and heard no sound.

### Bugs

1. **After the browser resets its graphics, every jar on the shelf is empty.**
   - Input: shelve three sticks, and then restart the browser's GPU process, as a driver's reset does.
     I sent DevTools' `Browser.crashGpuProcess` to a Chromium that drew its canvases through SwiftShader.
   - Right answer: the jars still show their candy, since the spec keeps each stick on the shelf. The
     pot, the chart and the ticket's sample all came back by themselves.
   - What it did: the jars, the wall and the rail were blank, and still were 20 seconds later. Resizing
     the window brought back the wall and the rail, but not the candy. A reload did, so nothing saved
     is lost, but a reload costs the string on the stove and the market day.

### For the owner to decide

1. **A dip on the pot at 0:00 can throw away the day's summary.** "Same day again" opens over the pot,
   at (640, 515) in a window of 1280 by 800, and at (240, 435) on a phone of 390 by 664. I pressed there
   about once a second through the end of a day, and the summary was gone within a second or so.
   Nothing else shows the medal or the unserved. The dip button is clear of it.
2. **On a phone, a second tap on Orders can end a market day,** with no question, summary or Undo. The
   book opens with an order under the finger. On day 6 at 390 by 664, two taps 0.6 seconds apart took
   Hoarfrost. At 0.45 seconds or less, the second tap was ignored.
3. **On an upright phone, an Undo covers the order book's Close.** Grow a string, and tap Start over and
   then Orders. At 320 by 540, 390 by 664 and 390 by 844, a tap on Close landed on the notice, between
   its Undo and the × that gives up the string.
4. **A crash just after a stick is served and eaten loses its stars.** I served First Taste for three,
   ate it and killed the browser, and the book then had 0 of 24. With the stick left on the shelf they
   came back, as README.md says, but the game opened on First Taste again, and not on Hoarfrost.
5. **While one finger dips, another can't back out of Sell.** It slid 150 pixels off the button before
   it lifted, and the string was sold. A finger that slid off by itself sold nothing.
6. **X does nothing on a Russian keyboard, and on a French one, 1 sells only with Shift.** The buttons
   still work.
