// Proposes five centuries of rooms and walls.
//
// Walls follow lanes. There's a lane near the middle of each column and row of cells, so a wall is
// plainly in a cell or plainly out of it, and one more just outside each edge of the grid. Rooms
// are laid out in lane numbers, and only then turned into centimeters.
import random { Rng }
import ../rules/ground { cell_size, columns, rows }
import ../rules/house { only_clear_cell }
import ../rules/plan { Era, Plan }
import ../rules/rect { Rect }

const narrowest_room = 2
const largest_room = 15

// Tries layouts until one leaves a single clear cell, which can't be told without every old plan.
pub fn lay_out(edit rng: Rng) -> List<Plan> {
  loop {
    plans = propose(edit rng)
    if only_clear_cell(plans) is not none and needs_every_old_plan(plans) { return plans }
  }
}

fn needs_every_old_plan(plans: [Plan]) -> Bool {
  for i in 1..plans.size {
    if only_clear_cell(plans[..i] + plans[i + 1..]) is not none { return false }
  }

  true
}

// Going back in time, the outline draws in a side or two at once. Its other sides are the walls
// that survive from one plan to the next.
fn propose(edit rng: Rng) -> List<Plan> {
  lanes = Lanes { across: lane_positions(edit rng, columns), down: lane_positions(edit rng, rows) }
  sides = rng.sample(Side.all, Side.all.size)
  var outline = Rect { left: 0, top: 0, right: columns + 1, bottom: rows + 1 }
  var plans = List<Plan>()
  for age, era in Era.all {
    if age >= 1 { draw_in(edit outline, sides[age - 1]) }
    if age >= 3 {
      draw_in(edit outline, if rng.chance(0.5) { :left } else { :right })
    }

    var rooms = divide(edit rng, outline)
    if age >= 1 and rooms.size >= 5 { cut_corner(edit rng, edit rooms, outline) }
    plans.push(walled(rooms.map(room => lanes.place(room)), era))
  }

  plans
}

data Lanes { across: List<Int>, down: List<Int> }

fn lane_positions(edit rng: Rng, cells: Int) -> List<Int> {
  inside = List.filled_by(cells, i => i * cell_size + cell_size / 2 + rng.between(-22, 22))
  [-60] + inside + [cells * cell_size + 60]
}

fn Lanes.place(self, room: Rect) -> Rect {
  Rect {
    left: @across[room.left],
    top: @down[room.top],
    right: @across[room.right],
    bottom: @down[room.bottom],
  }
}

type Side = left | top | right | bottom

fn draw_in(edit outline: Rect, side: Side) {
  match side {
    :left => outline.left += 1
    :top => outline.top += 1
    :right => outline.right -= 1
    :bottom => outline.bottom -= 1
  }
}

fn divide(edit rng: Rng, space: Rect) -> List<Rect> {
  if space.area() <= largest_room and max(space.width(), space.height()) <= 5 { return [space] }
  if space.width() >= space.height() {
    x = rng.between(space.left + narrowest_room, space.right - narrowest_room)
    divide(edit rng, Rect { ..space, right: x }) + divide(edit rng, Rect { ..space, left: x })
  } else {
    y = rng.between(space.top + narrowest_room, space.bottom - narrowest_room)
    divide(edit rng, Rect { ..space, bottom: y }) + divide(edit rng, Rect { ..space, top: y })
  }
}

// Leaves out a corner room, which gives the house a yard, and an outline that's easy to know.
fn cut_corner(edit rng: Rng, edit rooms: List<Rect>, outline: Rect) {
  corner = outline.corners()[rng.below(4)]
  rooms.retain(room => not room.has(corner))
}

fn walled(rooms: [Rect], era: Era) -> Plan {
  walls = rooms.flat_map(room => room.sides()).map(side => side.grown(era.wall_thickness / 2))
  Plan { rooms, walls, features: [] }
}
