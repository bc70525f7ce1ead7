// Measures how far the surviving walls of two sheets agree. Lengths are in centimeters, on the
// ground as the sheet beneath shows it.
import ./pose { Point, Pose, Segment, rounding_noise }

const reach = 30.0 + rounding_noise
const widest_angle = 5.0 + rounding_noise

pub type Percent = Int where 0 <= it <= 100

// The `walls` are those that survived, so both sheets have them.
pub fn percent_agreeing(walls: [Segment], ground_to_beneath: Pose) -> Percent {
  require not walls.is_empty()

  placed = walls.map(wall => wall.moved(ground_to_beneath))
  var above = 0.0, beneath = 0.0, whole = 0.0
  for i, wall in walls {
    above += wall.length() * share(spans_near(placed[i], walls))
    beneath += wall.length() * share(spans_near(wall, placed))
    whole += wall.length()
  }

  percent = min(above, beneath) / whole * 100.0
  percent.round_to(6).round().to_int(0, 100) else panic("a share is part of the whole")
}

// These are the top sheet's, on its own ground.
pub fn agreeing_stretches(walls: [Segment], ground_to_beneath: Pose) -> List<Segment> {
  walls.flat_map(wall => {
    spans = spans_near(wall.moved(ground_to_beneath), walls)
    spans.map(span => Segment { from: wall.at(span.start), to: wall.at(span.end) })
  })
}

// Part of a wall, which runs from 0 at one end to 1 at the other.
data Span { start: F64, end: F64 }

const whole_wall = Span { start: 0.0, end: 1.0 }
const nowhere = Span { start: 0.0, end: 0.0 }

fn Span.within(self, other: Span) -> Span {
  Span { start: max(@start, other.start), end: min(@end, other.end) }
}

fn share(spans: [Span]) -> F64 {
  var total = 0.0
  for span in spans { total += span.end - span.start }
  total
}

// The parts of a wall that agree with any of the others. They're in order, and don't overlap.
fn spans_near(wall: Segment, others: [Segment]) -> List<Span> {
  // What's near a wall is either alongside it, or around one of its ends.
  spans = others
    .filter(other => run_together(wall, other))
    .flat_map(other => [alongside(wall, other), around(wall, other.from), around(wall, other.to)])
    .map(span => span.within(whole_wall))
    .filter(span => span.start < span.end)

  var joined = List<Span>()
  for span in spans.sorted_by(span => span.start.ordered_bits()) {
    if edit joined.last() is some(last) and span.start <= last.end {
      last.end = max(last.end, span.end)
    } else {
      joined.push(span)
    }
  }

  joined
}

// It doesn't matter which end of a wall comes first.
fn run_together(a: Segment, b: Segment) -> Bool {
  a.run().cross(b.run()).abs().atan2(a.run().dot(b.run()).abs()).to_degrees() <= widest_angle
}

fn alongside(wall: Segment, other: Segment) -> Span {
  way = other.run() / other.length()
  (from, to) = (wall.from - other.from, wall.to - other.from)
  lengthwise = where_between(way.dot(from), way.dot(to), 0.0, other.length())
  lengthwise.within(where_between(way.cross(from), way.cross(to), -reach, reach))
}

// Where a figure is from `low` to `high`, if it goes evenly from `first` to `last` along a wall.
fn where_between(first: F64, last: F64, low: F64, high: F64) -> Span {
  if first == last {
    return if low <= first <= high { whole_wall } else { nowhere }
  }

  (a, b) = ((low - first) / (last - first), (high - first) / (last - first))
  Span { start: min(a, b), end: max(a, b) }
}

fn around(wall: Segment, center: Point) -> Span {
  way = wall.run() / wall.length()
  (along, aside) = (way.dot(center - wall.from), way.cross(center - wall.from))
  if aside.abs() > reach { return nowhere }
  half = (reach * reach - aside * aside).sqrt()
  Span { start: (along - half) / wall.length(), end: (along + half) / wall.length() }
}
