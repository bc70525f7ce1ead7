// Turns the pointer and the keys on the light table into moves of the top sheet, or, once it's
// time to drill, into the choice of a cell.
import extra/gestures
import ../rules/ground { cell_under }
import ../rules/handling { pivot, swung }
import ../rules/pose { Point, Pose, point }
import ../rules/stack { table_top }
import ./drilling
import ./game
import ./moves
import ./picking
import ./saves
import ./sheets

// A press this many pixels from a corner takes hold of the corner.
const grip_reach = 26.0

var pointers = gestures.Pointers.new()
var holds_corner = false
var was_dragged = false

pub live is_down = @pointers.count() > 0

// A gesture belongs to the sheet that it began on.
task let_go {
  restart on saves.number, game.stage

  @pointers = gestures.Pointers.new()
  @was_dragged = false
}

fn centimeters_per_pixel(event: PointerEvent) -> F64 { table_top.size().x / event.width }

fn table_point(event: PointerEvent) -> Point {
  table_top.low + point(event.x, event.y) * centimeters_per_pixel(event)
}

pub fn press(event: PointerEvent) {
  if event.button != 0 { return }
  @pointers.press(event)
  reach = grip_reach * centimeters_per_pixel(event)
  corners = sheets.top.corners().map(corner => sheets.top_layer.pose.apply(corner))
  @holds_corner = corners.any(corner => (corner - table_point(event)).length() <= reach)
}

pub fn move(event: PointerEvent) {
  motion = @pointers.move(event) else return
  if game.stage == :drilling { return }
  @was_dragged = true
  step = point(motion.dx, motion.dy) * centimeters_per_pixel(event)
  pose = sheets.top_layer.pose
  if motion.pointer_count == 1 and (@holds_corner or sheets.freedom == :hinged) {
    to = table_point(event) - pivot(sheets.top, sheets.work.pins, pose)
    moves.move_to(swung(pose, to - step, to))
  } else {
    moves.move_to(Pose { ..pose, shift: pose.shift + step, scale: pose.scale * motion.scale })
  }
}

pub fn lift(event: PointerEvent) {
  is_tap = @pointers.lift(event)

  // A pinch isn't let go until its last finger lifts.
  if @was_dragged and not @is_down {
    @was_dragged = false
    moves.snap()
  }

  if not is_tap { return }
  match game.stage {
    :pinning(_) => picking.pick(none)
    :drilling => drilling.choose(cell_under(table_point(event)))
  }
}

pub fn cancel(event: PointerEvent) {
  @pointers.cancel(event)
  @was_dragged = false
}

pub fn press_key(event: KeyEvent) {
  if event.alt or event.ctrl or event.meta { return }  // Shortcuts belong to the browser.
  if event.key == "Enter" and game.stage == :drilling { drilling.drill() }
  (across, down) = direction(event.key) else return
  event.prevent_default()
  match game.stage {
    :pinning(_) => nudge(across, down)
    :drilling => drilling.step(across, down)
  }
}

fn nudge(across: Int, down: Int) {
  pose = sheets.top_layer.pose
  moves.move_to(Pose { ..pose, shift: pose.shift + point(F64(across), F64(down)) * 25.0 })
}

table direction(key: Str) -> (Int, Int)? {
  "ArrowLeft"  => (-1, 0)
  "ArrowRight" => (1, 0)
  "ArrowUp"    => (0, -1)
  "ArrowDown"  => (0, 1)
  else         => none
}
