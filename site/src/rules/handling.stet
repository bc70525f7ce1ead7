// What a hand can do to a sheet. Pins take its freedoms away, first sliding and then the rest.
import ./pins { Pins }
import ./pose { Point, Pose }
import ./sheet { Sheet }

pub type Freedom = loose | hinged | fixed

pub fn freedom_with(pins: Pins) -> Freedom {
  match pins.all.size {
    0 => :loose
    1 => :hinged
    else => :fixed
  }
}

// A sheet turns about its pin, or about its middle if it has none.
pub fn pivot(sheet: Sheet, pins: Pins, pose: Pose) -> Point {
  pin = pins.all.first() else return pose.shift
  pose.apply(sheet.marks[pin.above])
}

// Turns and scales a sheet so that the point held follows the hand. `from` and `to` are measured
// from the pivot. Very near it, the least twitch would spin the sheet, so nothing happens there.
pub fn swung(pose: Pose, from: Point, to: Point) -> Pose {
  if min(from.length(), to.length()) < 80.0 { return pose }
  Pose {
    ..pose,
    degrees: pose.degrees + from.cross(to).atan2(from.dot(to)).to_degrees(),
    scale: pose.scale * to.length() / from.length(),
  }
}
