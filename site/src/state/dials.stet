// Turns presses on the dials into moves of the top sheet. The browser moves a dial as soon as it's
// pressed, so its setting is held back until the press turns out to be a tap or a sideways drag.
import browser
import ../rules/pose { Point, Pose, point }
import ./button_spot
import ./game
import ./moves
import ./saves
import ./sheets

// A pointer that goes further than this many pixels isn't tapping. By then the browser has decided
// whether a finger scrolls the page.
const tap_reach = 16.0

pub type Setting = turn(degrees: Int) | scale(percent: Int)

data Contact { pointer: Int, start: Point }

// A press only moves down this list, and comes to the end when it's dragged sideways or lifted.
type Press =
  // A finger or a pen starts here. The setting is held, and is made if it lifts without straying.
  | tap_or_drag(Contact, held: Setting?)
  // It has strayed or been interrupted, or it began where a button was. Settings are dropped.
  | drag_only(Contact)
  // Settings are made at once. A mouse starts here, and so do the keys, which need no press.
  | trusted

var current = Press.trusted

// A press belongs to the sheet that it began on.
task let_go {
  restart on saves.number, game.stage

  @current = :trusted
}

fn spot_of(event: PointerEvent) -> Point { point(event.client_x, event.client_y) }

pub fn press(event: PointerEvent) {
  if event.button != 0 { return }
  contact = Contact { pointer: event.id, start: spot_of(event) }
  @current = if button_spot.covers(contact.start) {
    :drag_only(contact)
  } else if event.touch or event.pen {
    :tap_or_drag(contact, none)
  } else {
    :trusted
  }
}

// A touch that can't be canceled has landed on a page that's still scrolling, and only stops it.
pub fn touch(handle: EventHandle) {
  if browser.event_of(handle)?.cancelable == false { rule_out_tap() }
}

pub fn move(event: PointerEvent) {
  :tap_or_drag(contact, _) | :drag_only(contact) = @current else return
  if event.id != contact.pointer { return }
  travel = spot_of(event) - contact.start
  if travel.x.abs() > max(travel.y.abs(), tap_reach) {
    @current = :trusted
  } else if travel.length() > tap_reach {
    rule_out_tap()
  }
}

pub fn rule_out_tap() {
  if @current is :tap_or_drag(contact, _) { @current = :drag_only(contact) }
}

pub fn lift() {
  if @current is :tap_or_drag(_, some(held)) { set(held) }
  @current = :trusted
}

// The browser has moved a dial's knob to this setting, which the player may not have meant.
pub fn propose(setting: Setting) {
  match @current {
    :tap_or_drag(contact, _) => @current = :tap_or_drag(contact, setting)
    :drag_only(_) => {}
    :trusted => set(setting)
  }
}

fn set(setting: Setting) {
  pose = sheets.top_layer.pose
  moves.move_to(match setting {
    :turn(degrees) => Pose { ..pose, degrees: F64(degrees) }
    :scale(percent) => Pose { ..pose, scale: F64(percent) / 100.0 }
  })
}
