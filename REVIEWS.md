# Reviews

## 2027-01-08, at f319338

**Tried,** on the built page in Chromium, by mouse, finger and keyboard, from 320 to 1920 pixels wide:

- 1,590 random pins, pulls, fresh starts, moves by hand, changes of sheet, reloads and Undos (296) in
  42 games. The pins, errors, flag, place, walls' figure and Undo always matched a separate model.
- 2,900 carelessly pinned sheets on small screens, for rings, names or flags out of view. Every cell
  on the Shaft tab, at three sizes. All 240 old sheets turned by quarters, for walls that seem to agree.
- Double clicks, quick keys, Undo during a glide, odd drags and pinches, two tabs, a frozen tab,
  storage that's full, blocked or damaged, and sixty saved houses.

### Bug: a double click on "Undo" or "Hint from the archive" throws a lined-up sheet out of place

**Input.** House 1 at 1280 by 800, with nothing saved. Line up 1908: set Turn to -10° and Scale to
132%, press Left 23 times and Down 3 times on the table, and press "Snap to the walls". It reads
100%. Then, without moving the pointer between clicks, do one of these:

1. Pin Sundial to Sundial, and double-click the middle of "Undo".
2. Pin Well and Sundial to their namesakes, and click "Undo" three times, 0.2 to 1.2 seconds apart.
3. Double-click the middle of "Hint from the archive".

**Right answer.** The sheet lies at -10° and 132%, and reads 100%. Undo puts a sheet back where it
lay, and is then disabled, so one more click on it should do nothing. A hint moves no sheet.

**What it did.** The extra click set the Scale dial, which was now where the button had been. Scale
read 176% after 1 and 2, and 58% after 3, and the glass read "Walls agree: 0%". Undo is disabled, and
a reload keeps the wrong size, so the sheet has to be lined up again.

Case 1 also fails at 1366 by 650 and 1920 by 950, and by a double tap at 1180 by 820. Case 3 also
fails by a double tap on a phone, at 320 by 700 and 390 by 750. `tab.double_click` shows 1 and 3 in a
page test.

### For the owner to decide

1. **Should a sheet that's upside down read 100%?** In house 26, settle the first three sheets. On
   1611, set Turn to 19° and Scale to 167%, and press Left 23 times. Every hatched wall lights up, and
   it reads 100%, yet the sheet is half a turn out, and two wrong cells glow beside the right one. It
   won't snap, nothing says why, and "How to play" says "Trust the walls". The 1611 sheets of houses
   5, 16 and 53 can read 99% or 100% the same way, and seven more sheets over 90%. The figure keeps to
   its definition, and the promise that the walls don't mislead was only about pins.
2. **Should the count of lit cells hide a ring?** In house 29 at 568 by 320, pin Oven and Chimney to
   their namesakes on 1908, and Stair b to Stair on 1816. Four fifths of the Oak's ring is under the
   count. Its name shows, and a tap still chooses it. This was seen on 7 of the 2,900 sheets, all at
   that size.

The gaps that the owner has already accepted are as README.md says: a true pin can be flagged, a sheet
at 289% shrinks to 250% when it's down to one pin, and a damaged save starts again without a word.

## 2027-01-08, second review, at eaa9be9

**Tried,** on the built page in Chromium, by mouse, keyboard and emulated touch. These held up:

- In all sixty houses, against a separate model made from the drawings: the lit cells of 900 carelessly
  laid stacks, all 240 hints, and 858 wrong holes, with their years, their order after a reload and
  the verdict.
- The names, after 1,050 pins, pulls, Undos and turns of the screen. The rings, thread, dials and view,
  after 4,130 random events with up to three fingers, or two mouse buttons, among key presses.
- Double clicks on the drill, the next house, the list of houses and the dialogs. A held Enter, a pinch
  down to nothing, odd addresses, Back from another page, storage that fills in mid-game, high
  contrast, and the house that's slowest to open (48, about a second).

Swipes on a phone, and the flag on 960 pinned sheets at each of three sizes, found these two bugs.

### Bug 1: on a phone, a swipe to scroll throws a lined-up sheet out of place if it starts on a dial

**Input.** House 1 at 390 by 750, by touch, with nothing saved. Line up 1908 as in the first review, so
that it reads 100%. Scroll to the foot of the page, where the hint and Undo are. To get back to the
table, put a finger on the Scale dial's track, four fifths of the way along and well clear of its
knob, and swipe straight down 120 pixels.

**Right answer.** The page scrolls, and the sheet still lies at -10° and 132%, and reads 100%. The
player only scrolled, and README.md says that the browser keeps their work.

**What it did.** The page scrolled, but Scale also went to 214%, and the glass read "Walls agree: 0%".
On the Turn dial, Turn went to 115°. A reload keeps that, and Undo is disabled, so the sheet has to be
lined up again.

It happens with either dial, swiping up or down, at widths of 320, 360, 390 and 412, and to a sheet
with one pin too. The dials take up most of the page's width, between the table and the buttons. A
bare slider in Chromium also jumps under a swipe. No real phone was tried.

### Bug 2: on a phone, another pin's head covers the flag, which then shows the wrong pin and error

**Input.** House 36 at 390 by 750, with nothing saved. On 1908, pin Pond, Well, Dovecote, Pillar and
Chimney to their namesakes, in that order. Only the Well is false.

**Right answer.** The flag reads "391 cm", and is plainly pin 2's. SPEC.md says that the pin with the
largest error is always flagged, and README.md that the flag is in view on screens as narrow as 320.

**What it did.** Pin 5's head sits on the flag, over its icon and first digit, so it reads "(5) 91 cm".
Pin 5 is true, and 112 cm out. Only the thin pole leads to pin 2. The advice and the list are right.

In house 29, pin Chimney, Pillar and Pond: pin 2's head sits on pin 1's "103 cm". Of 960 sheets with
three to five random pins, a head covered a digit on 13 at 390 by 750, on 19 at 320 by 700, and on
none at 1280 by 800.

### For the owner to decide

1. **Should the flag hide a ring that has no name showing?** In house 3 at 390 by 750, pin Dovecote,
   Well and Pond to their namesakes on 1908. The flag covers all but a sliver of the Pond's ring, and
   its name is left out, so the doubted feature can't be seen. A tap on the flag still chooses it.
   The flag covered the middle of a nameless ring on 36 of the 960 sheets, and on 78 at 320 by 700.
2. **Should a screen reader be told which cell glows?** With every sheet settled, the Shaft tab gives
   it "Light gets through 1 cell" and "Choose the cell that still glows", but nothing names that cell.
   The rings and pins all have words, but the last move has to be guessed. This was read from
   Chromium's accessibility tree.
