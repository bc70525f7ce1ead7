// The ground under the house, in whole centimeters from the top left corner of today's grid.
import ./pose { Point, point }
import ./rect { Rect, Spot }

pub const columns = 9
pub const rows = 6
pub const cell_size = 200

pub const grid = Rect { left: 0, top: 0, right: columns * cell_size, bottom: rows * cell_size }

// Cells are numbered row by row.
pub type Cell = Int where 0 <= it < columns * rows

pub const cell_count = columns * rows

pub fn square(cell: Cell) -> Rect {
  (left, top) = (cell % columns * cell_size, cell / columns * cell_size)
  Rect { left, top, right: left + cell_size, bottom: top + cell_size }
}

// The claims about the shaft all rely on `square`.
pub proof fn cells_tile_the_grid(cell: Cell, other: Cell) {
  claim square(cell).width() == 200 and square(cell).height() == 200
  claim every spot: Spot {
    if square(cell).has(spot) { grid.has(spot) }
  }

  claim cell == other or not square(cell).grown(-1).touches(square(other))
}

pub fn cell_under(at: Point) -> Cell? {
  column = try (at.x / F64(cell_size)).floor().to_int(0, columns - 1)
  row = try (at.y / F64(cell_size)).floor().to_int(0, rows - 1)
  row * columns + column
}

// A step stops at the edge of the grid.
pub fn neighbor(cell: Cell, across: Int, down: Int) -> Cell {
  row = (cell / columns + down).clamp(0, rows - 1)
  row * columns + (cell % columns + across).clamp(0, columns - 1)
}

pub fn column_name(column: Int) -> Text { "ABCDEFGHI"[column..column + 1] }
pub fn cell_name(cell: Cell) -> Text { "{column_name(cell % columns)}{cell / columns + 1}" }

expect [cell_name(0), cell_name(12), cell_name(53)] == ["A1", "D2", "I6"]
expect square(12) == Rect { left: 600, top: 200, right: 800, bottom: 400 }

expect [point(799.0, 200.0), point(-1.0, 0.0), point(0.0, 1200.0)].map(cell_under)
  == [12, none, none]

test "a click anywhere in a cell's square chooses that cell" {
  cell = each(0..cell_count)
  for corner in square(cell).grown(-1).corners() { expect cell_under(corner.point()) == cell }
  for side in square(cell).grown(1).sides() { expect cell_under(side.middle().point()) != cell }
}

expect [neighbor(12, 1, -1), neighbor(8, 1, 0), neighbor(45, 0, 1)] == [4, 8, 45]
