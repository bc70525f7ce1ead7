// Turns plans into SVG's path data.
import ../rules/plan { Plan }
import ../rules/pose { Point, Pose, Segment }
import ../rules/rect { Rect, Spot }

pub fn transform(pose: Pose) -> Text {
  "translate({xy(pose.shift)}) rotate({pose.degrees.to_fixed(2)}) scale({pose.scale.to_fixed(4)})"
}

pub fn xy(at: Point) -> Text { "{at.x.to_fixed(1)} {at.y.to_fixed(1)}" }

pub fn rectangles(rects: [Rect]) -> Text {
  rects.map(rect => "M{rect.left} {rect.top}H{rect.right}V{rect.bottom}H{rect.left}Z").join("")
}

pub fn line(segment: Segment) -> Text { "M{xy(segment.from)}L{xy(segment.to)}" }

pub fn polygon(corners: [Point]) -> Text { "M{corners.map(xy).join("L")}Z" }

// A zigzag with a set number of turns, so that it looks stretched when it's long.
pub fn spring(from: Point, to: Point) -> Text {
  sideways = (to - from).normalize_or_zero().perpendicular() * 16.0
  turns = List.filled_by(11, i => from.mix(to, F64(i + 1) / 12.0) + sideways * F64(i % 2 * 2 - 1))
  "M{xy(from)}L{turns.map(xy).join(" ")} {xy(to)}"
}

// A door or a window. It's drawn as a slit, since the wall's footing carries on beneath it.
pub data Opening { middle: Spot, runs_across: Bool }

fn opening_in(wall: Rect) -> Opening {
  Opening { middle: wall.middle(), runs_across: wall.width() > wall.height() }
}

// Each room has a door to the first of the earlier rooms with which it shares enough wall.
pub fn doors(plan: Plan) -> List<Opening> {
  var found = List<Opening>()
  for i, room in plan.rooms {
    shared = plan.rooms[..i].filter(other => other.touches(room)).map(other => room.overlap(other))
    wall = shared.first_where(side => side.width() + side.height() > 300) else continue
    found.push(opening_in(wall))
  }

  found
}

pub fn windows(plan: Plan) -> List<Opening> {
  sides = plan.rooms.flat_map(room => room.sides())
  outer = sides.filter(side => plan.rooms.count(room => room.grown(70).has(side.middle())) == 1)
  outer.map(opening_in)
}

pub fn slits(openings: [Opening]) -> Text { openings.map(slit).join("") }
pub fn swings(openings: [Opening]) -> Text { openings.map(swing).join("") }

fn slit(opening: Opening) -> Text {
  Spot { x, y } = opening.middle
  if opening.runs_across { "M{x - 40} {y}h80" } else { "M{x} {y - 40}v80" }
}

fn swing(door: Opening) -> Text {
  Spot { x, y } = door.middle
  if door.runs_across {
    "M{x - 40} {y}v80a80 80 0 0 0 80-80"
  } else {
    "M{x} {y - 40}h80a80 80 0 0 1-80 80"
  }
}

test "two rooms have a door between them, and windows in their other walls" {
  hall = Rect { left: 0, top: 0, right: 400, bottom: 600 }
  plan = Plan { rooms: [hall, Rect { ..hall, left: 400, right: 800 }], walls: [], features: [] }
  expect slits(doors(plan)) == "M400 260v80"
  expect windows(plan).size == 6
  expect rectangles([hall]) == "M0 0H400V600H0Z"
}
