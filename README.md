# One House, Five Centuries

A puzzle on a light table. An old house needs an elevator, and four older houses lie buried beneath
it. Each was drawn by a surveyor with his own scale and his own north. Line up their plans, and
light gets through the one cell where a shaft misses every wall. There are sixty houses.

    stet run --watch    # serves the page, and prints its address

It's written in Stet, whose pages are experimental. It has only been tried in Chromium.

## How to play

1. Drag, turn and scale the top sheet until its hatched walls lie on those beneath. They light up
   where they agree, and the sheet snaps into place if you let go when it's close.
2. Choose a ringed feature on the top sheet, and then the same thing on the sheet beneath, or drag
   from one to the other. One pin is a hinge, a second sets the turn and scale, and a third tests
   them. Until there are two, you can also move the sheet by hand.
3. Some features only seem to be the same. A false pin strains the rest, and a flag marks the
   largest error. "Undo" takes back your last step. A sheet is *settled* when it has three or more
   pins, all within 15 cm.
4. When the four old sheets are settled, drill the cell that still glows.

It works with a mouse, a finger or the keyboard. Until the shaft is sunk, the Shaft tab tells a
screen reader which cells glow as the sheets lie, row by row, as in "Glowing: A2, F2, F6" or
"Glowing: none". The browser keeps your work, and `?house=7` links to a house.

## The walls

- **Hatching.** A stretch of wall *survived* if the top plan and the one directly beneath both have
  it on the same ground. Those stretches are hatched on both sheets, and no others are.
- **The figure.** A wall is its middle line, taken once. A point of a hatched wall *agrees* if it's
  within 30 cm of a hatched wall of the other sheet that runs within 5° of it, measured on the plan
  beneath. The top sheet's agreeing stretches light up. "Walls agree" is the share of the hatched
  length that agrees, on the sheet with the smaller share, to the nearest percent.
- **The snap.** A sheet is *close* if it has no pins or one true pin, every point of its hatched
  walls is within 100 cm of the same point beneath, and a hand could put it in its true place. A
  close sheet glides there when a drag or a pinch is let go, or at "Snap to the walls". That's saved
  like any move by hand. It isn't a hint, and it changes no pin.
- **Advice.** A close sheet is said to be close, or to agree if it reads 100%. With two pins that
  don't disagree, the walls are said to agree from 80%, to disagree under 50%, and otherwise to
  agree partly. Only pins settle a sheet, and the walls change no fit, error or flag.
- **They don't mislead about pins.** A settled sheet reads 100%, and two or more pins with a false
  one among them never do. Two pins are never said to agree if one is false, or to disagree if both
  are true.
- **The wrong way round.** A few sheets' walls also match upside down, where they won't snap. A
  sheet with fewer than two pins is said to be the wrong way round if it reads 80% or more, and is
  more than 90° from its true turn on the plan beneath. A chosen ring's advice comes first. It isn't
  a hint.

## The dials

- A tap, a click, a sideways drag or the keyboard sets a dial. A finger's tap counts when it lifts,
  and its drag once it has gone 16 pixels sideways, and further sideways than up or down.
- **Scrolling never sets one,** wherever on a dial the swipe starts. Nor does a touch that stops a
  page which is still scrolling, or one that's interrupted.
- **Nor does pressing again where a button was.** After a click or a tap on any button or link,
  those within 24 pixels of that spot in the window set no dial, until there's a press somewhere
  else. There's no time limit. A drag from the spot still counts, once it has gone 16 pixels
  sideways.

## Undo

- **A step** is making a pin, pulling one, or starting a sheet again while it has pins. A refused
  pin, a move by hand, a snap, a hint and a hole aren't steps.
- **Undo** takes back the last step on the top sheet, and then the one before. The sheet gets the
  same pins in the same order, and glides back to where it lay, even if it's been moved by hand
  since. If the sheet beneath has moved, the pins hold the top sheet to it as ever. There's no redo.
- It asks no question, never snaps, lets go of a chosen ring, and is saved like any other move. It's
  disabled when there's nothing to take back, and if its own press does that, the keyboard goes to
  the table. The Shaft tab has no Undo.
- **Each sheet has its own steps.** They're all forgotten at a reload, or when another house is
  opened or this one is played again.
- **Each browser tab has its own steps too.** A step can be taken back only while its sheet's pins
  are as it left them, so Undo is disabled once another tab has changed those. If this tab hadn't
  heard of the change, a press only shows it.

## The rules that it keeps

Each rule in this table is proved, apart from what's beside it. They all share two gaps, which only
tests cover:

- **The page.** The proofs are about the game's logic. They don't show that a click asks for the
  right move, that the newest work is saved and read back, or that the answer is drawn and worded
  rightly.
- **The measuring.** The proofs take each distance and angle as it's worked out. They don't show that
  a pin's error is measured rightly, that the fit is the best one, or that only true pins settle a
  sheet.

| Rule | What's only tested |
|-|-|
| Exactly one cell is clear of walls in all five periods, and each year's sheet has that year's plan. A house is checked as it's built, and can't be played unless it passes. | That each of the sixty can be built. Which cells glow. |
| Each old plan shares at least three different features with the next. That's checked in the same way. | That they can be told from false ones. |
| The drill goes through the clear cell and no other. Anywhere else, it names the newest year that has a wall in that cell. Each wrong hole is listed once. | |
| Once a house is solved, no move or drilling changes its holes and hints. | |
| If a sheet has any pins, one is flagged, and none has a larger error, to the millimeter. A tie flags the newest. | |
| A sheet is settled exactly when it has three or more pins, all within 15 cm. | |
| The fit only slides, turns and scales evenly. It's kept as one slide, one turn and one scale. | That applying those keeps the sheet's shape. |
| Two or more pins set a scale from 50% to 250%, measured on the plan beneath. The dial measures on the table, so it can read more or less. With fewer pins, the fit leaves the scale alone. | That the hand keeps to 50% to 250% on the table. |
| A pin is accepted exactly when it joins two features of one kind. Saved pins that don't are dropped, and the others are kept. | |
| Between two sheets, no feature has two pins. A new pin pushes out only the pins in its own two features. | That a save which breaks this loses only its own house. |
| A move loses a pin only by pulling it, taking its place, starting its sheet again or undoing the step that made it. | |
| Starting a sheet or a house again takes its pins only after a yes. This one is proved of the page too. | That the yes was for that sheet of that house. That erasing a house spares the others was only tried by hand. |
| A step is making a pin, pulling one, or starting again a sheet that has pins. Undoing it at once leaves all that's saved of the house as it was. | That the errors, flag, figure and place are then the same too. |
| Undoing a step later brings back the earlier pins and where the hand had left the sheet, unless its pins have changed since. It takes off no pin but the one that the step made, whatever another tab has done. | That steps are undone newest first, kept for each sheet, and forgotten when they should be. |
| Undo changes no hint, no hole and no other sheet's pins. A sheet that's pinned on top still moves with the one beneath. | |
| The surviving stretches are all the wall that both plans' rooms have, and none is listed twice. | The "Walls agree" figure, and which stretches light up. |
| A sheet never snaps with a false pin, or with two or more pins. It snaps only to its true turn and scale, within 50% to 250%. With no pin, it snaps only to its true place, with its middle on the table. | That it snaps when it's within 100 cm and let go, and not otherwise. |
| The view holds all seven rings of the top sheet or, once one is chosen, all seven beneath. None of the seven covers the middle of another, if any view of them all could manage that. | |
| A name that's shown is wholly on the glass, and touches no other name. It's left out only if there's no room below, above or beside its ring. | That a screen reader hears every name. |
| A name is next to its ring, and clear of the pins' heads, the flag, the count of lit cells and the walls' figure. That needn't hold while its ring is chosen, pointed at or reached by the keyboard. | That such a ring always shows its name. |

The last three rules are for when the sheet and the view are at rest. On a small screen, the flag or
the count of lit cells can still lie over a ring, which can be chosen as usual.

These are tested for every one of the sixty houses, and not proved:

- The builder finds a house, and it's still the one that saved work refers to. No two of its
  surveyors share a scale or a north, and some wall survives from each plan to the next.
- Without any one of the old plans, more than one cell would look clear.
- A set of pins settles a sheet exactly when there are three or more and all are true. Four settled
  sheets light the shaft's cell and no other.
- With four true pins and one false, the flag is on the false one. With fewer true pins or more
  false ones it can be on a true one, and the 1611 plan has only three. Any two pins tie, and the
  newer is flagged.
- Advice that names a true pin warns that the flag can be on one, however many pins there are.
- The walls don't mislead about pins, as described above, for every set that the page allows.
- A sheet is said to be the wrong way round just when it should be, at ten turns of each sheet.
- The figure and the lit walls match a point-by-point measure, in 25 poses of each sheet. With the
  sheets placed at random, a sheet snaps exactly when it's close, and it then reads 100%.
- In 300 games of careless pins and moves, some view always keeps the rings apart.

That the fit has the least squared error is tested on generated pins. Page tests cover the gestures,
the figures and drawings that are shown, saving, the address, a game saved by the first version, a
phone's layout, and that the rings, their names and the flag are in view on screens as narrow as 320
pixels. The size of the hatching is tested, but how it looks was only checked in pictures. The page
measures its names, so the page tests all need Chromium.

Page tests also try swipes from the dials, presses where a button was, crowded pins on small
screens, and the glowing cells' words for careless stacks. They tell which pin is on top by the
order of the page, and not by its pixels. A touch that stops a scrolling page was only tried by
hand. All touch was emulated, and no real phone or screen reader has been tried.

    stet prove --thorough && stet test --thorough --scripts

## Where the brief was silent

- Today's plan is taped down, and each old sheet is pinned only to the next later one.
- A pin joins two features of one kind. A well can't be pinned to a chimney, and a saved pin like
  that is dropped without a word.
- If errors tie, the newest pin gets the flag. A lone pin is flagged too, at 0 cm.
- An error is shown to the centimeter, or to the millimeter if it's only just over a limit.
- A pin's head and flag sit on the feature beneath, or on its ring if the view has left that behind.
- No other pin covers the flag or the flagged pin's number. The flag doesn't move aside for another
  pin's head, so it can hide one. That pin is still in the list.
- A name takes the side that hides least of the other rings. It takes no taps, so a ring under it
  can still be chosen. The flag is never left out.
- The name of a ring that's chosen, pointed at or reached by the keyboard is drawn on top, and other
  names make way for it. If the view has left that ring behind, its name waits at the edge of the
  glass. A thread points at the ring that it would be tied to.
- The fit keeps a sheet between 50% and 250% of its paper size, measured on the plan beneath. Until
  there are two pins the hand sets the size, within the same limits measured on the table. So over
  a plan of the wrong size the dial can read more than 250%, and the sheet shrinks when it's down to
  one pin. A sheet whose last pin is pulled slides back onto the table.
- The figure and the advice are for where a sheet comes to rest, like the errors, so a glide can't
  misjudge the pins. The lit walls follow the glide.
- A pinned sheet can be swung off the table, so only the limit on size can stop it being close. It
  snaps about its pin, and so keeps the surveyors' slips there, which are under 9 cm.
- A pinch is let go when its last finger lifts. A snap leaves a chosen ring chosen, and "Snap to the
  walls" takes the keyboard to the table.
- A thread that's let go off the glass makes no pin.
- Making a pin that's already there is a step. Undo gives back no hint or hole.
- "Start this sheet again" asks first if the sheet has pins, counting any that another tab has
  saved. Cancel, Escape and Back leave the sheet as it was. So does a yes, once another house or
  sheet has come up.
- A reload shows the house that the tab was showing. An address that names no house, or one that
  doesn't exist, opens the house last opened, and becomes `?house=N` with no extra step for Back.
- A saved house that can't be read starts again without a word, and the others are kept. The old
  text is copied to the storage key `houses.unread` at the next move.
- The saved mark that a house is solved is trusted, so an edit by hand can fake a win.
- The view slides and zooms by itself, once the pointer lets go. If showing both sheets would crowd
  the rings, it closes in on those that can be chosen.
- You may drill at any time. Wrong holes and hints are counted, and cost nothing else. Once the
  shaft is sunk the counts are final, and every hint is shown.

## The code

In site/src, `rules/` has the geometry, the fit and the claims, and `builder/` proposes houses for
the rules to check. `state/` has the vars and gestures, `views/` the markup, and `art/` and
`words.stet` what's drawn and said. Saved work refers to a house by its number, so a change to the
builder that alters the houses needs a new storage key in `state/saves.stet`. A test holds each
house to its line in `builder/fingerprints.txt`, so that such a change is noticed.

It uses Stet's look, tabs, dialog, toasts, icons and extra/gestures. It leaves these parts:

- **extra/zoomable,** because a drag or a pinch here moves one sheet, and not the whole picture.
- **extra/data_table,** because the pins are a short numbered list, with nothing to sort or filter.
- **extra/undo,** because it swaps in an earlier value unseen, and keeps a redo. Here a step has to
  be checked against the saved pins before it's offered, since other tabs change them too.
- **widgets/shortcuts** and **tooltips,** because the few keys belong to the focused control, and
  the controls carry their own labels.
- **widgets/range_slider,** because each dial has one knob. The dials don't use extra/gestures
  either, since the browser drags their knobs, and they have to let a finger scroll.
- **widgets/floating,** because it keeps one box in the window, and names have to avoid each other.
