// Turns presses on the dials into moves of the top sheet. The browser moves a dial as soon as it's
// pressed, so its setting is held back until the press turns out to be a tap or a sideways drag.
import browser
import ../rules/pose { Point, Pose, point }
import ./game
import ./moves
import ./saves
import ./sheets

// A pointer that goes further than this many pixels isn't tapping. By then the browser has decided
// whether a finger scrolls the page.
const tap_reach = 16.0

// Presses within this many pixels are in the same spot, since a finger never lands twice alike.
const spot_radius = 24.0

pub type Setting = turn(degrees: Int) | scale(percent: Int)

data Press { pointer: Int, start: Point, may_be_tap: Bool, held: Setting? = none }

// This is a press that isn't yet known to be meant for its dial.
var doubted: Press? = none

// This is where in the window a button was pressed, until there's a press anywhere else. A button
// can move the notebook, scroll the page or close a dialog, and so bring a dial to its spot.
var button_spot: Point? = none

// A press belongs to the sheet that it began on.
task let_go {
  restart on saves.number, game.stage

  @doubted = none
}

// It listens to the document, since a dialog keeps its clicks from the page around it.
task watch_buttons {
  document.on_pointerdown(
    event => if not is_at_button(point(event.client_x, event.client_y)) { @button_spot = none },
    capture: true,
  )

  document.on_click(event => {
    is_on_button = event.target?.as<Element>()?.closest("button, a") is not none

    // A key's click counts 0, and has no spot.
    if is_on_button and event.detail > 0 { @button_spot = point(event.client_x, event.client_y) }
  }, capture: true)

  await sleep(forever)
}

fn is_at_button(at: Point) -> Bool {
  @button_spot is some(spot) and (at - spot).length() <= spot_radius
}

fn spot_of(event: PointerEvent) -> Point { point(event.client_x, event.client_y) }

pub fn press(event: PointerEvent) {
  if event.button != 0 { return }
  is_stray = is_at_button(spot_of(event))
  may_scroll = event.touch or event.pen
  begun = Press { pointer: event.id, start: spot_of(event), may_be_tap: not is_stray }
  @doubted = if is_stray or may_scroll { begun } else { none }
}

// A touch that can't be canceled has landed on a page that's still scrolling, and only stops it.
pub fn touch(handle: EventHandle) {
  if browser.event_of(handle)?.cancelable == false { rule_out_tap() }
}

pub fn move(event: PointerEvent) {
  begun = @doubted else return
  if event.id != begun.pointer { return }
  travel = spot_of(event) - begun.start
  if travel.length() > tap_reach { rule_out_tap() }
  if travel.x.abs() > max(travel.y.abs(), tap_reach) { @doubted = none }
}

pub fn rule_out_tap() {
  if edit @doubted is some(doubted) { doubted.may_be_tap = false }
}

pub fn lift() {
  ended = @doubted.take() else return
  if ended.may_be_tap and ended.held is some(setting) { set(setting) }
}

pub fn set(setting: Setting) {
  if edit @doubted is some(doubted) {
    doubted.held = setting
    return
  }

  pose = sheets.top_layer.pose
  moves.move_to(match setting {
    :turn(degrees) => Pose { ..pose, degrees: F64(degrees) }
    :scale(percent) => Pose { ..pose, scale: F64(percent) / 100.0 }
  })
}
