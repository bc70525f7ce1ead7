# Reviews

## 2027-01-08, at f319338

**Tried,** on the built page in Chromium, by mouse, finger and keyboard, from 320 to 1920 pixels wide:

- 1,590 random pins, pulls, fresh starts, moves by hand, changes of sheet, reloads and Undos (296) in
  42 games. The pins, errors, flag, place, walls' figure and Undo always matched a separate model.
- 2,900 carelessly pinned sheets on small screens, for rings, names or flags out of view. Every cell
  on the Shaft tab, at three sizes. All 240 old sheets turned by quarters, for walls that seem to agree.
- Double clicks, quick keys, Undo during a glide, odd drags and pinches, two tabs, a frozen tab,
  storage that's full, blocked or damaged, and sixty saved houses.

### Bug: a double click on "Undo" or "Hint from the archive" throws a lined-up sheet out of place

**Input.** House 1 at 1280 by 800, with nothing saved. Line up 1908: set Turn to -10° and Scale to
132%, press Left 23 times and Down 3 times on the table, and press "Snap to the walls". It reads
100%. Then, without moving the pointer between clicks, do one of these:

1. Pin Sundial to Sundial, and double-click the middle of "Undo".
2. Pin Well and Sundial to their namesakes, and click "Undo" three times, 0.2 to 1.2 seconds apart.
3. Double-click the middle of "Hint from the archive".

**Right answer.** The sheet lies at -10° and 132%, and reads 100%. Undo puts a sheet back where it
lay, and is then disabled, so one more click on it should do nothing. A hint moves no sheet.

**What it did.** The extra click set the Scale dial, which was now where the button had been. Scale
read 176% after 1 and 2, and 58% after 3, and the glass read "Walls agree: 0%". Undo is disabled, and
a reload keeps the wrong size, so the sheet has to be lined up again.

Case 1 also fails at 1366 by 650 and 1920 by 950, and by a double tap at 1180 by 820. Case 3 also
fails by a double tap on a phone, at 320 by 700 and 390 by 750. `tab.double_click` shows 1 and 3 in a
page test.

### For the owner to decide

1. **Should a sheet that's upside down read 100%?** In house 26, settle the first three sheets. On
   1611, set Turn to 19° and Scale to 167%, and press Left 23 times. Every hatched wall lights up, and
   it reads 100%, yet the sheet is half a turn out, and two wrong cells glow beside the right one. It
   won't snap, nothing says why, and "How to play" says "Trust the walls". The 1611 sheets of houses
   5, 16 and 53 can read 99% or 100% the same way, and seven more sheets over 90%. The figure keeps to
   its definition, and the promise that the walls don't mislead was only about pins.
2. **Should the count of lit cells hide a ring?** In house 29 at 568 by 320, pin Oven and Chimney to
   their namesakes on 1908, and Stair b to Stair on 1816. Four fifths of the Oak's ring is under the
   count. Its name shows, and a tap still chooses it. This was seen on 7 of the 2,900 sheets, all at
   that size.

The gaps that the owner has already accepted are as README.md says: a true pin can be flagged, a sheet
at 289% shrinks to 250% when it's down to one pin, and a damaged save starts again without a word.
