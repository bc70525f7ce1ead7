// Turns presses on the dials into moves of the top sheet. The browser moves a dial as soon as it's
// pressed, so its setting is held back until the press turns out to be a tap or a sideways drag.
import browser
import ../rules/pose { Point, Pose, point }
import ./game

// A pointer that goes further than this many pixels isn't tapping. By then the browser has decided
// whether a finger scrolls the page.
const tap_reach = 16.0

pub type Setting = turn(degrees: Int) | scale(percent: Int)

data Press { start: Point, may_be_tap: Bool = true, held: Setting? = none }

// This is a press that isn't yet known to be meant for its dial.
var doubted: Press? = none

fn spot_of(event: PointerEvent) -> Point { point(event.client_x, event.client_y) }

pub fn press(event: PointerEvent) {
  @doubted = if event.touch or event.pen { Press { start: spot_of(event) } } else { none }
}

// A touch that can't be canceled has landed on a page that's still scrolling, and only stops it.
pub fn touch(handle: EventHandle) {
  if browser.event_of(handle)?.cancelable == false { rule_out_tap() }
}

pub fn move(event: PointerEvent) {
  travel = spot_of(event) - (@doubted else return).start
  if travel.length() > tap_reach { rule_out_tap() }
  if travel.x.abs() > max(travel.y.abs(), tap_reach) { @doubted = none }
}

pub fn rule_out_tap() {
  if edit @doubted is some(doubted) { doubted.may_be_tap = false }
}

pub fn lift() {
  ended = @doubted.take() else return
  if ended.may_be_tap and ended.held is some(setting) { set(setting) }
}

pub fn set(setting: Setting) {
  if edit @doubted is some(doubted) {
    doubted.held = setting
    return
  }

  pose = game.top_layer.pose
  game.move_to(match setting {
    :turn(degrees) => Pose { ..pose, degrees: F64(degrees) }
    :scale(percent) => Pose { ..pose, scale: F64(percent) / 100.0 }
  })
}
