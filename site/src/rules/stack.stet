// Lays the sheets on the light table, each fitted to the one beneath. Today's plan is taped down,
// so the table's coordinates are the ground's.
import ./fit { Fit, Link, limited_scale }
import ./ground { Cell, cell_count, square }
import ./pins { Pin, Pins }
import ./plan { era_count, feature_count }
import ./pose { Bounds, Pose, point, shortest_turn }
import ./progress { Progress, SheetWork }
import ./rect { Rect }
import ./sheet { Puzzle, Sheet }

pub const table_top = Bounds { low: point(-600.0, -520.0), high: point(2600.0, 1800.0) }

// `pose` takes the paper to the table.
pub data Layer { pose: Pose, fit: Fit }

// The errors are those of the sheet's own pins, oldest first, so the flag and the word "settled"
// are about the pins that the player sees.
spec fn is_fit_of(fit: Fit, pins: Pins, sheet: Sheet, beneath: Sheet) -> Bool {
  fit.errors_mm.size == pins.all.size
    and (pins.all.size < 2 or 0.5 <= fit.pose.scale <= 2.5)
    and every i, pin in pins.all {
      fit.errors_mm[i] == link_of(pin, sheet, beneath).error_mm(fit.pose)
    }
}

// There's a layer for each era, from the bottom up.
pub fn lay(puzzle: Puzzle, progress: Progress) -> List<Layer> {
  claim result.size == era_count
  claim every i in 1..era_count {
    is_fit_of(result[i].fit, progress.sheets[i].pins, puzzle.sheets[i], puzzle.sheets[i - 1])
  }

  taped = puzzle.sheet(:today).true_pose()
  var layers: List<Layer> = [Layer { pose: taped, fit: Fit([], taped) }]
  for i in 1..puzzle.sheets.size {
    layers.push(
      lay_one(puzzle.sheets[i], progress.sheets[i], puzzle.sheets[i - 1], layers[i - 1].pose)
    )
  }

  layers
}

// The fit is made on the ground as the sheet beneath shows it. So errors are in real centimeters,
// and they stay the same however that sheet is moved.
fn lay_one(sheet: Sheet, work: SheetWork, beneath: Sheet, beneath_pose: Pose) -> Layer {
  proved require sheet.marks.size == feature_count and beneath.marks.size == feature_count

  claim is_fit_of(result.fit, work.pins, sheet, beneath)

  ground_to_table = beneath_pose.after(beneath.survey)
  links = work.pins.all.map(pin => link_of(pin, sheet, beneath))
  fit = Fit(links, ground_to_table.inverse().after(within_reach(work.resting)))
  Layer { pose: ground_to_table.after(fit.pose), fit }
}

fn link_of(pin: Pin, sheet: Sheet, beneath: Sheet) -> Link {
  Link { from: sheet.marks[pin.above], to: beneath.true_pose().apply(beneath.marks[pin.below]) }
}

// A loose sheet can't be lost, since its middle stays on the table and it stays a sensible size.
fn within_reach(pose: Pose) -> Pose {
  claim 0.5 <= result.scale <= 2.5

  Pose {
    shift: pose.shift.max(table_top.low).min(table_top.high),
    degrees: shortest_turn(pose.degrees),
    scale: limited_scale(pose.scale),
  }
}

// The cells where light gets through these sheets as they lie, whether that's right or not.
pub fn lit_cells(sheets: [Sheet], poses: [Pose]) -> List<Cell> {
  var lit: List<Cell> = List.filled_by(cell_count, cell => cell)
  for i, sheet in sheets {
    placing = poses[i].after(sheet.survey)
    walls = sheet.plan.walls.map(wall => (box(wall, Pose {}), box(wall, placing)))

    // Two rectangles meet just if their boxes do, as seen square on from each of them.
    lit.retain(cell => {
      (on_plan, on_table) = (box(square(cell), placing.inverse()), box(square(cell), Pose {}))
      not walls.any(((drawn, placed)) => drawn.touches(on_plan) and placed.touches(on_table))
    })
  }

  lit
}

fn box(rect: Rect, pose: Pose) -> Bounds {
  Bounds.around(rect.corners().map(corner => pose.apply(corner.point())))
}
