// Lays the sheets on the light table, each fitted to the one beneath. Today's plan is taped down,
// so the table's coordinates are the ground's.
import ./fit { Fit, Link, Strain, limited_scale, strain_of }
import ./ground { Cell, cell_count, square }
import ./pins { Pin, Pins }
import ./plan { era_count, feature_count }
import ./pose { Bounds, Pose, point, shortest_turn }
import ./progress { Progress, SheetWork }
import ./rect { Rect }
import ./sheet { Puzzle, Sheet }

pub const table_top = Bounds { low: point(-600.0, -520.0), high: point(2600.0, 1800.0) }

// A pin, and what the fit made of it. The oldest is number 1. No feature has two pins, so a view
// can key these by either end.
pub data FittedPin { pin: Pin, number: Int, error_mm: Int, is_flagged: Bool }

pub fn FittedPin.strain(self) -> Strain { strain_of(@error_mm) }

// How one sheet lies when it's at rest.
pub data Layer {
  // This takes the paper to the table.
  pose: Pose,
  // This takes the ground, as the sheet shows it, to the ground as the sheet beneath does. So it's
  // how far the sheet is from its true place.
  ground_to_beneath: Pose,
  fit: Fit,
  pins: List<FittedPin>,
}

// The errors are those of the sheet's own pins, oldest first, so the flag and the word "settled"
// are about the pins that the player sees.
spec fn is_fit_of(fit: Fit, pins: Pins, sheet: Sheet, beneath: Sheet) -> Bool {
  fit.errors_mm.size == pins.all.size
    and (pins.all.size < 2 or 0.5 <= fit.pose.scale <= 2.5)
    and every i, pin in pins.all {
      fit.errors_mm[i] == link_of(pin, sheet, beneath).error_mm(fit.pose)
    }
}

// Every pin is listed, in order, with its own error, and the flag is on the fit's choice alone.
spec fn lists_pins(layer: Layer, pins: Pins) -> Bool {
  layer.pins.size == pins.all.size and every i, fitted in layer.pins {
    fitted.pin == pins.all[i]
      and fitted.number == i + 1
      and fitted.error_mm == layer.fit.errors_mm[i]
      and fitted.is_flagged == (layer.fit.flagged == i)
  }
}

// There's a layer for each era, from the bottom up.
pub fn lay(puzzle: Puzzle, progress: Progress) -> List<Layer> {
  claim result.size == era_count
  claim every i in 1..era_count {
    is_fit_of(result[i].fit, progress.sheets[i].pins, puzzle.sheets[i], puzzle.sheets[i - 1])
  }

  claim every i in 1..era_count { lists_pins(result[i], progress.sheets[i].pins) }

  taped = puzzle.sheet(:today).true_pose()
  var layers: List<Layer> = [
    Layer { pose: taped, ground_to_beneath: Pose {}, fit: Fit([], taped), pins: [] },
  ]
  for i in 1..puzzle.sheets.size {
    layers.push(
      lay_one(puzzle.sheets[i], progress.sheets[i], puzzle.sheets[i - 1], layers[i - 1].pose)
    )
  }

  layers
}

// The fit is made on the ground as the sheet beneath shows it. So errors are in real centimeters,
// and they stay the same however that sheet is moved.
fn lay_one(sheet: Sheet, work: SheetWork, beneath: Sheet, beneath_pose: Pose) -> Layer {
  proved require sheet.marks.size == feature_count and beneath.marks.size == feature_count

  claim is_fit_of(result.fit, work.pins, sheet, beneath)
  claim lists_pins(result, work.pins)

  beneath_to_table = beneath.ground_to_table(beneath_pose)
  links = work.pins.all.map(pin => link_of(pin, sheet, beneath))
  fit = Fit(links, beneath_to_table.inverse().after(within_reach(work.resting)))
  pins = List.filled_by(links.size, i => FittedPin {
    pin: work.pins.all[i],
    number: i + 1,
    error_mm: fit.errors_mm[i],
    is_flagged: fit.flagged == i,
  })

  Layer {
    pose: beneath_to_table.after(fit.pose),
    ground_to_beneath: fit.pose.after(sheet.survey),
    fit,
    pins,
  }
}

fn link_of(pin: Pin, sheet: Sheet, beneath: Sheet) -> Link {
  Link { from: sheet.marks[pin.above], to: beneath.true_pose().apply(beneath.marks[pin.below]) }
}

// A loose sheet can't be lost, since its middle stays on the table and it stays a sensible size.
fn within_reach(pose: Pose) -> Pose {
  claim 0.5 <= result.scale <= 2.5

  Pose {
    shift: pose.shift.max(table_top.low).min(table_top.high),
    degrees: shortest_turn(pose.degrees),
    scale: limited_scale(pose.scale),
  }
}

// The cells where light gets through these sheets as they lie, whether that's right or not.
pub fn lit_cells(sheets: [Sheet], poses: [Pose]) -> List<Cell> {
  var lit: List<Cell> = List.filled_by(cell_count, cell => cell)
  for i, sheet in sheets {
    to_table = sheet.ground_to_table(poses[i])
    walls = sheet.plan.walls.map(wall => (box(wall, Pose {}), box(wall, to_table)))

    // Two rectangles meet just if their boxes do, as seen square on from each of them.
    lit.retain(cell => {
      (on_plan, on_table) = (box(square(cell), to_table.inverse()), box(square(cell), Pose {}))
      not walls.any(((drawn, placed)) => drawn.touches(on_plan) and placed.touches(on_table))
    })
  }

  lit
}

fn box(rect: Rect, pose: Pose) -> Bounds {
  Bounds.around(rect.corners().map(corner => pose.apply(corner.point())))
}
