# One House, Five Centuries

This is a puzzle that's played on a web page. An old house needs an elevator, and four older houses
lie buried beneath it. Each was drawn by a surveyor with his own scale and his own north. You line
up their plans on a light table, until light gets through the one cell where a shaft misses every
wall. There are sixty houses.

## How to start it

The game is written in Stet, whose pages are experimental. Run this in the project's folder, and
open the address that it prints. Adding `?house=7` to the address opens house 7.

    stet run --watch

## How to play

You can play with a mouse, a finger or the keyboard, and the browser keeps your work.

1. Drag, turn and scale the top sheet until its hatched walls lie on those beneath. They light up
   where they agree, and the sheet snaps into place if you let go when it's close.
2. Choose a ringed feature on the top sheet, and then the same thing on the sheet beneath, or drag a
   thread from one to the other. That makes a pin. One pin is a hinge, a second sets the turn and
   scale, and a third tests them. Until there are two, you can also move the sheet by hand.
3. Some features only seem to be the same. A false pin strains the rest, and a flag marks the
   largest error. Pull the pins that you doubt, or press "Undo", until the sheet's tab says
   "Settled".
4. When the four old sheets are settled, drill the cell that still glows.

### A walk through house 1

Open `?house=1`, which is Wren Court, with nothing saved. To pin Stair to Stair, click the Stair's
ring on the top sheet, and then the Stair's ring that appears on the sheet beneath.

1. On the 1908 plan, pin Stair to Stair. The notebook says "One pin is a hinge. Pin a second, and
   the sheet will turn and scale to fit."
2. Pin Sundial to Sundial. The page reads "Walls agree: 0%", and says "The walls disagree, so at
   least one of these pins is false."
3. Press "Hint from the archive", which says "Sundial: carted off before 2027." So today's sundial
   is another one. Press "Pull" beside pin 2.
4. Pin Well to Well. The page reads "Walls agree: 100%", and says "The walls agree with these two
   pins. Pin a third."
5. Pin Pillar to Pillar. The 1908 tab says "Settled", and the page reads "Light gets through 15
   cells".
6. Press "Take up the 1816 plan". Pin Stair to Stair, Well to Well, and Dovecote to Dovecote. The
   sheet settles, and light gets through 10 cells.
7. Press "Take up the 1724 plan". Pin Chimney a to Chimney, Well to Well, and Dovecote to Dovecote.
   The sheet settles, and light gets through 4 cells.
8. Press "Take up the 1611 plan". Pin Pillar a to Pillar b, Yew to Yew, and Dovecote to Dovecote.
   The sheet settles, and light gets through 1 cell.
9. Press "Place the shaft", click the glowing cell, and press "Drill at A2". The notebook says "You
   found it with your first hole, and 1 hint. Not a stone was harmed."

## The rules

This is the only record of the game's rules. An item that begins with **Proved** is proved, and the
others aren't. [What is proved and what is only tested](#what-is-proved-and-what-is-only-tested)
says how far that goes.

### The houses

- **Proved:** Exactly one cell is clear of walls in all five periods, each year's sheet has that
  year's plan, and each old plan shares at least three different features with the next. A house is
  checked as it's built, and can't be played unless it passes.
- No two of a house's surveyors share a scale or a north, and some wall survives from each plan to
  the next. Without any one of the old plans, more than one cell would look clear.
- Today's plan is taped down, and each old sheet is pinned only to the next later one.

### Pins

- **Proved:** A pin is accepted exactly when it joins two features of one kind, so a well can't be
  pinned to a chimney.
- **Proved:** Between two sheets, no feature has two pins. A new pin pushes out only the pins in its
  own two features.
- **Proved:** A move loses a pin only by pulling it, taking its place, starting its sheet again or
  undoing the step that made it.
- **Proved:** A sheet is *settled* exactly when it has three or more pins, all within 15 cm.
- In these sixty houses, that's exactly when it has three or more pins and all of them are true.
- A thread that's let go off the glass makes no pin.

### The fit and the limits on scale

- **Proved:** The fit only slides, turns and scales a sheet evenly, since it's kept as one slide,
  one turn and one scale.
- Of all such fits, it's the one with the least squared error.
- **Proved:** Two or more pins set a scale from 50% to 250% of the paper's size, measured on the
  plan beneath. With fewer pins, the fit leaves the scale alone.
- Until there are two pins the hand sets the scale, within the same limits measured on the table.
  The dial measures on the table too. So over a plan of the wrong size it can read more or less than
  the limits, and a sheet that reads over 250% shrinks when it's down to one pin.
- A sheet whose last pin is pulled slides back onto the table.

### Errors and the flag

- **Proved:** If a sheet has any pins, one is flagged, and none has a larger error, to the
  millimeter. A tie flags the newest.
- A lone pin is flagged at 0 cm, and any two pins tie.
- With four true pins and one false, the flag is on the false one. With fewer true pins or more
  false ones it can be on a true one, and the 1611 plan has only three.
- An error is shown to the centimeter, or to the millimeter if it's only just over a limit.
- A pin's head and flag sit on the feature beneath, or on its ring if the view has left that behind.
- The flag is never left out, and no other pin covers it or the flagged pin's number. It doesn't
  move aside for another pin's head, so it can hide one. That pin is still in the list.

### The walls

- A wall is its middle line. A stretch of it *survived* if the top plan and the one directly beneath
  both have it on the same ground. Those stretches are hatched on both sheets, and no others are.
- **Proved:** The surviving stretches are all the wall that both plans' rooms have, and none is
  listed twice.
- A point of a hatched wall *agrees* if it's within 30 cm of a hatched wall of the other sheet that
  runs within 5° of it, measured on the plan beneath. The top sheet's agreeing stretches light up.
  "Walls agree" is the share of the hatched length that agrees, on the sheet with the smaller share,
  to the nearest percent.
- That figure and the advice are for where a sheet comes to rest, like the errors, so a glide can't
  misjudge the pins. The lit walls follow the glide.
- The walls don't mislead about pins. A settled sheet reads 100%, and two or more pins with a false
  one among them never do. Two pins are never said to agree if one is false, or to disagree if both
  are true.
- Only pins settle a sheet, and the walls change no fit, error or flag.

### The snap

- A sheet is *close* if it has no pins or one true pin, every point of its hatched walls is within
  100 cm of the same point beneath, and a hand could put it in its true place. A pinned sheet can be
  swung off the table, so only the limit on scale can keep a hand from doing that.
- A close sheet glides to its true place when a drag is let go, when a pinch's last finger lifts, or
  at "Snap to the walls". That button takes the keyboard to the table.
- **Proved:** A sheet never snaps with a false pin, or with two or more pins. It snaps only to its
  true turn and scale, within the hand's limits. With no pin, it snaps only to its true place, with
  its middle on the table.
- A pinned sheet snaps about its pin, and so keeps the surveyors' slips there, which are under 9 cm.
- A snap is saved like any move by hand. It isn't a hint, it changes no pin, and it leaves a chosen
  ring chosen.

### The advice

The notebook gives the first of these that applies to the top sheet.

1. If a ring is chosen, it says to choose the same thing beneath, or that there's no such thing.
2. A close sheet is said to be close, or to agree if it reads 100%.
3. A sheet with fewer than two pins is said to be the wrong way round if it reads 80% or more, and
   is more than 90° from its true turn on the plan beneath. A few sheets' walls match like that,
   where they won't snap. This doesn't count as a hint.
4. Any other sheet with fewer than two pins is told to take another.
5. With two pins that don't disagree, the walls are said to agree from 80%, to disagree under 50%,
   and otherwise to agree partly.
6. If the pins disagree, it names the flagged one. It warns that this may be a true pin, however
   many pins there are.
7. A settled sheet's button leads to the newest plan that isn't settled, or else to the shaft.

### The dials

- A tap, a click, a sideways drag or the keyboard sets a dial. A finger's tap counts when it lifts,
  and its drag once it has gone 16 pixels sideways, and further sideways than up or down.
- Scrolling never sets a dial, wherever on it the swipe starts. Nor does a touch that stops a page
  which is still scrolling, or one that's interrupted.
- After a click or a tap on any button or link, those within 24 pixels of that spot in the window
  set no dial, until there's a press somewhere else. There's no time limit. A drag from the spot
  still counts, once it has gone 16 pixels sideways.

### Undo

- **Proved:** A *step* is making a pin, pulling one, or starting a sheet again while it has pins.
  Making a pin that's already there is a step. A refused pin, a move by hand and a hint aren't.
- A snap and a hole aren't steps either.
- Undo takes back the last step on the top sheet, and then the one before. There's no redo.
- **Proved:** Undoing a step at once leaves all that's saved of the house as it was. Undoing it
  later brings back the same pins in the same order, and where the hand had left the sheet, unless
  its pins have changed since. A move by hand in between makes no difference.
- **Proved:** Undo takes off no pin but the one that the step made, whatever another tab has done.
  It changes no hint, no hole and no other sheet's pins.
- The sheet glides back, and never snaps. If the sheet beneath has moved, the pins hold the top
  sheet to it as ever, and a sheet that's pinned on top still moves with the one that's undone.
- Undo asks no question, lets go of a chosen ring, and is saved like any other move. It's disabled
  when there's nothing to take back, and if its own press does that, the keyboard goes to the table.
  The Shaft tab has no Undo.
- Each sheet has its own steps. They're all forgotten at a reload, or when another house is opened
  or this one is played again.
- Each browser tab has its own steps too, and Undo is disabled once another tab has changed the
  sheet's pins. If this tab hadn't heard of the change, a press only shows it.

### Starting again

- **Proved:** Starting a sheet or a house again takes its pins only after a yes.
- "Start this sheet again" asks first if the sheet has pins, counting any that another tab has
  saved. Cancel, Escape and Back leave the sheet as it was. So does a yes, once another house or
  sheet has come up.
- A yes is for that sheet or that house alone, so erasing a house spares the others.

### Drilling

- You may drill at any time. Four settled sheets light the shaft's cell and no other.
- Until the shaft is sunk, the Shaft tab tells a screen reader which cells glow as the sheets lie,
  row by row, as in "Glowing: A2, F2, F6" or "Glowing: none".
- **Proved:** The drill goes through the clear cell and no other. Anywhere else, it names the newest
  year that has a wall in that cell. Each wrong hole is listed once.
- Wrong holes and hints are counted, and cost nothing else. Once the shaft is sunk, every hint is
  shown.
- **Proved:** Once a house is solved, no move or drilling changes its holes and hints.

### The view and the rings' names

The proved rules here are for when the sheet and the view are at rest.

- The view slides and zooms by itself, once the pointer lets go. If showing both sheets would crowd
  the rings, it closes in on those that can be chosen.
- **Proved:** The view holds all seven rings of the top sheet or, once one is chosen, all seven
  beneath. None of the seven covers the middle of another, if any view of them all could manage
  that.
- On a small screen, the flag or the count of lit cells can still lie over a ring. So can a name,
  though it takes the side that hides least of the other rings. Names take no taps, and a ring
  that's under any of these can be chosen as usual.
- **Proved:** A name that's shown is wholly on the glass, and touches no other name. It's left out
  only if there's no room below, above or beside its ring.
- A screen reader hears every name, even one that's left out.
- A ring is *singled out* while it's chosen, pointed at or reached by the keyboard, and a thread
  points at the ring that it would be tied to. Such a ring always shows its name, which is drawn on
  top, and other names make way for it. If the view has left that ring behind, its name waits at the
  edge of the glass.
- **Proved:** Unless its ring is singled out, a name is next to that ring, and clear of the pins'
  heads, the flag, the count of lit cells and the walls' figure.

### Saved work and the address

- A reload shows the house that the tab was showing. An address that names no house, or one that
  doesn't exist, opens the house last opened, and becomes `?house=N` with no extra step for Back.
- **Proved:** Saved pins that join two kinds of feature are dropped, and the others are kept.
- A saved house that can't be read starts again, as does one with two pins in a feature, and the
  other houses are kept. The old text is copied to the storage key `houses.unread` at the next move.
- The page says nothing when it drops a saved pin or house.
- The saved mark that a house is solved is trusted, so an edit by hand can fake a win.

## What is proved and what is only tested

A proof covers every input, and a test covers only those that it tries. This command runs both. The
page measures its names, so the page tests need Chromium.

    stet prove --thorough && stet test --thorough --scripts

The rules that are marked **Proved** above are proved of the game's logic, and the one about
starting again is proved of the page too. All the rest is at most tested:

- **The page is only tested.** No proof shows that a click asks for the right move, that the newest
  work is saved and read back, or that the answer is drawn and worded rightly. Page tests cover the
  gestures, the figures and drawings that are shown, the advice, Undo's order and what it forgets,
  which sheet or house a yes is for, saving, damaged saves, a game saved by the first version, the
  address, a phone's layout, what a screen reader is told, and the walk above. They try swipes from
  the dials, presses where a button was, and crowded pins. They check that the rings, their names
  and the flag are in view on screens as narrow as 320 pixels.
- **The measuring is only tested.** The proofs take each distance and angle as it's worked out. So
  only tests show that a pin's error is measured rightly, that a fit keeps the sheet's shape, that
  the hand keeps to its limits, and which cells glow. That the fit is the best one is tested on
  generated pins.
- **Each of the sixty houses is tested.** The builder finds it, it's still the one that saved work
  refers to, and it keeps the unproved rules under "The houses". Every set of pins that the page
  allows is tried against the rules for settling, for the walls not misleading, and for warning of
  a true pin, so its true features can be told from false ones. The flag is tried on every two pins,
  and on four true ones with each false one. Four settled sheets are tried for the one lit cell.
- **Each house is also tried with its sheets laid at random.** The walls' figure and the lit walls
  match a point-by-point measure, in 25 poses of each sheet. A sheet snaps exactly when it's close,
  and then reads 100%. It's said to be the wrong way round just when it should be, at ten turns of
  each sheet. A step that's undone at once leaves the same errors, flag, figure and place. In 300
  games of careless pins and moves, some view always keeps the rings apart.
- **A few things have no test.** A touch that stops a scrolling page was only tried by hand. The
  size of the hatching is tested, but how it looks was only checked in pictures. The tests tell
  which pin is on top by the order of the page, and not by its pixels. Only Chromium has been tried,
  all touch was emulated, and no real phone or screen reader has been used.

## The code

The code is in site/src, and the page starts in `app.stet`.

- `rules/` has the geometry, the fit, the choice of advice and the claims, as plain functions.
  `stack.stet` lays the sheets, and gives each pin its error and flag.
- `builder/` proposes houses for the rules to check.
- `state/` has the vars. `game.stet` has the open house and the stage, `sheets.stet` what's on the
  table, `walls.stet` the walls' measures, and `picking.stet` the chosen ring. `moves.stet` makes
  the moves, `undo.stet` keeps their steps, and `saves.stet` stores them. `hand.stet`, `thread.stet`
  and `dials.stet` turn gestures into moves.
- `views/` has the markup, `art/` what's drawn, and `words.stet` what's said.

A test goes beside the file whose behavior it checks, as `state/undo.tests` does, and `app.tests`
has those of the page as a whole. Tests share their setup through `answers.tests`, which makes pins
and work for any house, `playing.tests`, which works the page, and `state/dialing.tests`, which
works the dials. The spec functions, the claims and the tests' slow models may look like copies of
the code. They're there to check it, so keep them apart from it.

Saved work refers to a house by its number, so a change to the builder that alters the houses needs
a new storage key in `state/saves.stet`. A test holds each house to its line in
`builder/fingerprints.txt`, so that such a change is noticed.

The page uses Stet's look, tabs, dialog, toasts, icons and extra/gestures. It leaves these parts:

- **extra/zoomable,** because a drag or a pinch here moves one sheet, and not the whole picture.
- **extra/data_table,** because the pins are a short numbered list, with nothing to sort or filter.
- **extra/undo,** because it swaps in an earlier value unseen, and keeps a redo. Here a step has to
  be checked against the saved pins before it's offered, since other tabs change them too.
- **widgets/shortcuts** and **tooltips,** because the few keys belong to the focused control, and
  the controls carry their own labels.
- **widgets/range_slider,** because each dial has one knob. The dials don't use extra/gestures
  either, since the browser drags their knobs, and they have to let a finger scroll.
- **widgets/floating,** because it keeps one box in the window, and names have to avoid each other.
