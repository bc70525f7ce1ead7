// Finds the stretches of wall that survived from one plan to the next. A wall is taken as its
// middle line, which is a side of a room, so a stretch is a rectangle with no thickness.
import ./ground { Rect, Spot }
import ./plan { Plan }

spec fn joins(lines: [Rect], a: Spot, b: Spot) -> Bool {
  any line in lines { line.has(a) and line.has(b) }
}

spec fn has_wall(plan: Plan, a: Spot, b: Spot) -> Bool {
  any room in plan.rooms { joins(room.sides(), a, b) }
}

// Two such spots are the ends of one centimeter of a line.
spec fn are_adjacent(a: Spot, b: Spot) -> Bool {
  (b.x == a.x + 1 and b.y == a.y) or (b.x == a.x and b.y == a.y + 1)
}

pub fn surviving_walls(older: Plan, later: Plan) -> List<Rect> {
  // A centimeter of wall is listed just if both plans have it.
  claim every a: Spot {
    every b: Spot {
      if are_adjacent(a, b) {
        joins(result, a, b) == (has_wall(older, a, b) and has_wall(later, a, b))
      }
    }
  }

  // None is listed twice, even between two rooms.
  claim every a: Spot {
    every b: Spot {
      every i in 0..result.size {
        every j in 0..i {
          a == b
            or not (result[i].has(a) and result[i].has(b) and result[j].has(a) and result[j].has(b))
        }
      }
    }
  }

  later_lines = middle_lines(later)
  var stretches = List<Rect>()
  for line in middle_lines(older) {
    for other in later_lines {
      shared = line.overlap(other)
      if is_stretch(shared) { add(edit stretches, shared) }
    }
  }

  stretches
}

fn middle_lines(plan: Plan) -> List<Rect> { plan.rooms.flat_map(room => room.sides()) }

// Walls that only cross or meet share a point, which isn't a stretch.
fn is_stretch(rect: Rect) -> Bool {
  (rect.top == rect.bottom and rect.left < rect.right)
    or (rect.left == rect.right and rect.top < rect.bottom)
}

// The piece is joined up with any stretches that it runs into.
fn add(edit stretches: List<Rect>, piece: Rect) {
  var whole = piece, rest = List<Rect>()
  for other in stretches {
    if runs_into(piece, other) { whole = span(whole, other) } else { rest.push(other) }
  }

  stretches = rest + [whole]
}

fn runs_into(a: Rect, b: Rect) -> Bool { a.touches(b) and is_stretch(span(a, b)) }

fn span(a: Rect, b: Rect) -> Rect {
  Rect {
    left: min(a.left, b.left),
    top: min(a.top, b.top),
    right: max(a.right, b.right),
    bottom: max(a.bottom, b.bottom),
  }
}
