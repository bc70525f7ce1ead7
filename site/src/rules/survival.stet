// Finds the stretches of wall that survived from one plan to the next. A wall is taken as its
// middle line, which is a side of a room. Lengths are whole centimeters on the ground.
import ./plan { Plan }
import ./rect { Line, Rect, Spot }

spec fn joins(lines: [Line], a: Spot, b: Spot) -> Bool {
  any line in lines { line.has(a) and line.has(b) }
}

spec fn has_wall(plan: Plan, a: Spot, b: Spot) -> Bool {
  any room in plan.rooms { joins(room.sides(), a, b) }
}

// Two such spots are the ends of one centimeter of a line.
spec fn are_adjacent(a: Spot, b: Spot) -> Bool {
  (b.x == a.x + 1 and b.y == a.y) or (b.x == a.x and b.y == a.y + 1)
}

pub fn surviving_walls(older: Plan, later: Plan) -> List<Line> {
  // A centimeter of wall is listed just if both plans have it.
  claim every a: Spot {
    every b: Spot {
      if are_adjacent(a, b) {
        joins(result, a, b) == (has_wall(older, a, b) and has_wall(later, a, b))
      }
    }
  }

  // None is listed twice, even between two rooms.
  claim every a: Spot {
    every b: Spot {
      every i in 0..result.size {
        every j in 0..i {
          a == b
            or not (result[i].has(a) and result[i].has(b) and result[j].has(a) and result[j].has(b))
        }
      }
    }
  }

  join_up(shared_pieces(middle_lines(older), middle_lines(later)))
}

fn middle_lines(plan: Plan) -> List<Line> {
  claim every line in result { line.left == line.right or line.top == line.bottom }
  claim every a: Spot {
    every b: Spot { joins(result, a, b) == has_wall(plan, a, b) }
  }

  plan.rooms.flat_map(room => room.sides())
}

fn shared_pieces(lines: [Line], others: [Line]) -> List<Line> {
  proved require every line in lines { line.left == line.right or line.top == line.bottom }

  claim every piece in result { is_stretch(piece) }
  claim every a: Spot {
    every b: Spot {
      a == b or joins(result, a, b) == (joins(lines, a, b) and joins(others, a, b))
    }
  }

  lines.flat_map(line => others.map(other => line.overlap(other))).filter(is_stretch)
}

// Walls that only cross or meet share a point, which isn't a stretch.
fn is_stretch(rect: Rect) -> Bool {
  (rect.top == rect.bottom and rect.left < rect.right)
    or (rect.left == rect.right and rect.top < rect.bottom)
}

// No stretch of these could be joined to another.
spec fn are_separate(stretches: [Line]) -> Bool {
  every i, stretch in stretches {
    is_stretch(stretch) and every j in 0..i { not runs_into(stretch, stretches[j]) }
  }
}

fn join_up(pieces: [Line]) -> List<Line> {
  proved require every piece in pieces { is_stretch(piece) }

  claim are_separate(result)
  claim every a: Spot {
    every b: Spot {
      not are_adjacent(a, b) or joins(result, a, b) == joins(pieces, a, b)
    }
  }

  var stretches = List<Line>()
  for piece in pieces { stretches = with_piece(stretches, piece) }

  stretches
}

// The piece is joined up with any stretches that it runs into.
fn with_piece(stretches: [Line], piece: Line) -> List<Line> {
  proved require are_separate(stretches) and is_stretch(piece)

  claim are_separate(result)
  claim every a: Spot {
    every b: Spot {
      if are_adjacent(a, b) {
        joins(result, a, b) == (joins(stretches, a, b) or (piece.has(a) and piece.has(b)))
      }
    }
  }

  var whole = piece
  for i, other in stretches {
    invariant is_stretch(whole) and span(whole, piece) == whole
    invariant every done in stretches[..i] {
      not runs_into(piece, done) or span(whole, done) == whole
    }

    invariant every apart in stretches { runs_into(piece, apart) or not runs_into(whole, apart) }
    invariant every a: Spot {
      every b: Spot {
        if are_adjacent(a, b) and whole.has(a) and whole.has(b) {
          joins(stretches, a, b) or (piece.has(a) and piece.has(b))
        }
      }
    }

    if runs_into(piece, other) { whole = span(whole, other) }
  }

  stretches.filter(other => not runs_into(piece, other)) + [whole]
}

fn runs_into(a: Line, b: Line) -> Bool { a.touches(b) and is_stretch(span(a, b)) }

fn span(a: Rect, b: Rect) -> Rect {
  Rect {
    left: min(a.left, b.left),
    top: min(a.top, b.top),
    right: max(a.right, b.right),
    bottom: max(a.bottom, b.bottom),
  }
}
