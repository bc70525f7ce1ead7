// A pin can be made in one stroke, by dragging a thread from a ring to a feature beneath.
import page
import extra/gestures
import ../rules/plan { FeatureId }
import ../rules/pose { Point, point }
import ../rules/stack { table_top }
import ./camera
import ./game
import ./moves
import ./picking
import ./saves
import ./sheets

// A thread that's let go within this many centimeters of a feature is tied to it. That's with the
// whole table in view, and it's the same distance on the screen at any zoom.
const reach = 130.0

var pointers = gestures.Pointers.new()
var was_dragged = false

// This is where the thread's free end is, while it's being dragged.
pub var free_end: Point? = none

// This is the feature beneath that the free end has reached.
pub live target = if @free_end is some(end) { feature_near(end) } else { none }

// A thread belongs to the sheet that it began on.
task let_go {
  restart on saves.number, game.stage

  @pointers = gestures.Pointers.new()
  @free_end = none
}

pub fn press(event: PointerEvent) {
  if event.button != 0 { return }
  @pointers.press(event)
  @was_dragged = false
}

pub fn move(ring: FeatureId, event: PointerEvent) {
  if @pointers.move(event) is none { return }
  box = page.rect("#table") else return
  if not @was_dragged { picking.pick(ring) }
  @was_dragged = true
  pixels = point(event.client_x - box.x, event.client_y - box.y)
  @free_end = table_top.low + pixels * table_top.size().x / box.width
}

// A thread that reaches nothing leaves its ring picked, so a click can still finish the pin.
pub fn lift(event: PointerEvent) {
  @pointers.lift(event)
  end = @free_end.take() else return
  if is_over_glass(event) and feature_near(end) is some(feature) { moves.pin_to(feature) }
}

fn feature_near(end: Point) -> FeatureId? {
  gaps = sheets.marks_below.map(mark => (mark - end).length())
  nearest = try gaps.find_where(gap => gaps.all(other => gap <= other))
  if gaps[nearest] * camera.zoom <= reach { nearest } else { none }
}

fn is_over_glass(event: PointerEvent) -> Bool {
  box = page.rect("#glass") else panic("a ring is drawn on the glass")
  0.0 <= event.client_x - box.x <= box.width and 0.0 <= event.client_y - box.y <= box.height
}

pub fn cancel(event: PointerEvent) {
  @pointers.cancel(event)
  @free_end = none
}

pub fn click(ring: FeatureId, event: PointerEvent) {
  // A mouse's drag ends with a click, which mustn't pick the ring again. A key's click counts 0.
  if @was_dragged and event.click_count > 0 { return }
  picking.pick(if picking.picked == ring { none } else { ring })
}
