// Upright rectangles in whole numbers, with y running down. They have no unit of their own, so each
// file that uses them says whether it counts centimeters, millimeters or pixels.
import ./pose { Point, Segment, point }

pub data Spot { x: Int, y: Int }

pub fn Spot.point(self) -> Point { point(F64(@x), F64(@y)) }
pub fn Spot.distance(self, other: Spot) -> F64 { (@point() - other.point()).length() }

// A rectangle includes its edges.
pub data Rect { left: Int, top: Int, right: Int, bottom: Int }

pub fn Rect.has(self, spot: Spot) -> Bool {
  @left <= spot.x <= @right and @top <= spot.y <= @bottom
}

// One that's inside out has no points at all, though it may seem to touch another.
pub fn Rect.is_inside_out(self) -> Bool { @right < @left or @bottom < @top }

pub fn Rect.touches(self, other: Rect) -> Bool {
  @left <= other.right and other.left <= @right and @top <= other.bottom and other.top <= @bottom
}

// This is inside out if the two don't touch.
pub fn Rect.overlap(self, other: Rect) -> Rect {
  Rect {
    left: max(@left, other.left),
    top: max(@top, other.top),
    right: min(@right, other.right),
    bottom: min(@bottom, other.bottom),
  }
}

pub fn Rect.width(self) -> Int { @right - @left }
pub fn Rect.height(self) -> Int { @bottom - @top }
pub fn Rect.area(self) -> Int { @width() * @height() }
pub fn Rect.middle(self) -> Spot { Spot { x: (@left + @right) / 2, y: (@top + @bottom) / 2 } }

pub fn Rect.grown(self, margin: Int) -> Rect {
  Rect {
    left: @left - margin,
    top: @top - margin,
    right: @right + margin,
    bottom: @bottom + margin,
  }
}

// The corners run clockwise from the top left.
pub fn Rect.corners(self) -> List<Spot> {
  [
    Spot { x: @left, y: @top },
    Spot { x: @right, y: @top },
    Spot { x: @right, y: @bottom },
    Spot { x: @left, y: @bottom },
  ]
}

// A line that runs across or down is kept as a rectangle with no thickness.
pub type Line = Rect

pub fn Rect.sides(self) -> List<Line> {
  [
    Rect { ..self, bottom: @top },
    Rect { ..self, left: @right },
    Rect { ..self, top: @bottom },
    Rect { ..self, right: @left },
  ]
}

// A line is the same as its diagonal.
pub fn Rect.diagonal(self) -> Segment {
  Segment { from: point(F64(@left), F64(@top)), to: point(F64(@right), F64(@bottom)) }
}
