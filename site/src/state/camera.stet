// The view slides and zooms when it has to, so that whatever can be chosen stays within reach.
import ../rules/frame { Frame, Ring }
import ../rules/pins { Pin }
import ../rules/pose { Point }
import ../rules/stack { table_top }
import ./hand
import ./picking
import ./sheets
import ./thread

live above = sheets.top.marks.map(mark => Ring.at(sheets.top_layer.pose.apply(mark)))
live below = sheets.marks_below.map(Ring.at)

live wanted = if picking.picked is none {
  Frame.around(@above, @below)
} else {
  Frame.around(@below, @above)
}

// This is the part of the table that's in view.
pub var seen = table_top

pub live zoom = table_top.size().x / @seen.size().x

// This is how far the view's middle is from the table's, in widths of the table.
pub live pan = (@seen.middle() - table_top.middle()) / table_top.size().x

// This runs from 0 to 1, across and down the view.
pub fn place_of(at: Point) -> Point { (at - @seen.low) / @seen.size() }

// The margin is room for a pin's head, and is a little less than a frame gives its rings.
fn shows(at: Point) -> Bool {
  place = place_of(at)
  0.04 <= place.x <= 0.96 and 0.05 <= place.y <= 0.95
}

// The view may have left one end of a pin behind, but never both.
pub fn head_of(pin: Pin) -> Point {
  lower = sheets.marks_below[pin.below]
  if shows(lower) { lower } else { sheets.marks_above[pin.above] }
}

// It waits for the hand to let go, or the table would shift under the pointer.
task follow {
  run while not hand.is_down and thread.free_end is none
  restart on @wanted

  @seen = @wanted.bounds()
}
