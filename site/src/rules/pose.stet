// How a sheet lies. Lengths are in centimeters, y runs down, and angles run clockwise, as in SVG.
import json { Json }
import vectors { Vec2 }

pub type Point = Vec2<F64>

pub fn point(x: F64, y: F64) -> Point { Vec2 { x, y } }

pub const origin = point(0.0, 0.0)

// The arrows and dials can land exactly on a limit, and rounding mustn't put them over it. So a
// limit on a length or an angle that's worked out from poses allows this much more.
pub const rounding_noise = 1e-6

// A pose scales evenly about the origin, turns about it, and then slides. It has no way to say
// "stretch", "shear" or "mirror", so no fit can do those.
pub data Pose { shift: Point = origin, degrees: F64 = 0.0, scale: F64 = 1.0 }
pub Pose is Json

pub fn Pose.apply(self, at: Point) -> Point {
  angle = @degrees.to_radians()
  at.rotate(point(angle.cos(), angle.sin())) * @scale + @shift
}

// The one pose that does `first` and then this one.
pub fn Pose.after(self, first: Pose) -> Pose {
  Pose {
    shift: @apply(first.shift),
    degrees: shortest_turn(@degrees + first.degrees),
    scale: @scale * first.scale,
  }
}

pub fn Pose.inverse(self) -> Pose {
  Pose { degrees: -@degrees, scale: 1.0 / @scale }.putting(@shift, origin)
}

// The same turn and scale, slid so that `from` lands on `to`.
pub fn Pose.putting(self, from: Point, to: Point) -> Pose {
  Pose { ..self, shift: @shift + to - @apply(from) }
}

// The same angle, between -180 and 180.
pub fn shortest_turn(degrees: F64) -> F64 { (degrees + 180.0).floor_mod(360.0) - 180.0 }

pub data Segment { from: Point, to: Point }

pub fn Segment.run(self) -> Point { @to - @from }
pub fn Segment.length(self) -> F64 { @run().length() }
pub fn Segment.at(self, fraction: F64) -> Point { @from.mix(@to, fraction) }

pub fn Segment.moved(self, pose: Pose) -> Segment {
  Segment { from: pose.apply(@from), to: pose.apply(@to) }
}

// An upright box, from its top left corner to its bottom right.
pub data Bounds { low: Point, high: Point }

pub fn Bounds.around(points: [Point]) -> Bounds {
  var low = points[0], high = points[0]
  for at in points {
    low = low.min(at)
    high = high.max(at)
  }

  Bounds { low, high }
}

pub fn Bounds.has(self, at: Point) -> Bool {
  @low.x <= at.x <= @high.x and @low.y <= at.y <= @high.y
}

pub fn Bounds.touches(self, other: Bounds) -> Bool {
  shared = @high.min(other.high) - @low.max(other.low)
  shared.x >= 0.0 and shared.y >= 0.0
}

pub fn Bounds.size(self) -> Point { @high - @low }
pub fn Bounds.middle(self) -> Point { (@low + @high) / 2.0 }
