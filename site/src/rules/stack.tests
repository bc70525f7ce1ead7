import ../answers { add_pins, true_pins }
import ../builder/builder { build, house_count }
import ./plan { Plan, old_eras }
import ./pose { origin }

// `left_out` picks a true pin to do without, on each sheet that has four.
fn pinned_truly(puzzle: Puzzle, left_out: [Int] = [4, 4, 4, 4]) -> Progress {
  var progress = Progress {}
  for age, era in old_eras {
    sound = true_pins(puzzle, era)
    add_pins(edit progress, puzzle, era, sound.filter(pin => sound.find(pin) != left_out[age]))
  }

  progress
}

test "in every house, any three or four true pins to a sheet light the shaft and nothing else" {
  set_time_limit(120s)
  puzzle = build(each(1..=house_count))
  for choice in 0..125 {
    layers =
      lay(puzzle, pinned_truly(puzzle, left_out: [choice % 5, choice / 5 % 5, choice / 25, 4]))
    expect layers[1..].all(layer => layer.fit.is_settled())
    expect lit_cells(puzzle.sheets, layers.map(layer => layer.pose)) == [puzzle.house.shaft]
  }
}

test "a pinned sheet rides on the one beneath, and its errors don't change" {
  puzzle = build(1)
  var progress = pinned_truly(puzzle)
  before = lay(puzzle, progress)
  progress.sheets[1] = SheetWork { resting: Pose { degrees: 70.0, scale: 0.6 } }
  after = lay(puzzle, progress)
  carried = after[1].pose.after(before[1].pose.inverse()).after(before[2].pose)
  for corner in puzzle.sheets[2].corners() {
    expect (carried.apply(corner) - after[2].pose.apply(corner)).length() < 0.001
  }

  expect after[2].fit.errors_mm == before[2].fit.errors_mm
}

test "a hand's limits on scale are measured on the table, and the pins' on the plan beneath" {
  puzzle = build(1)
  var progress = pinned_truly(puzzle)
  progress.sheets[1] = SheetWork { resting: Pose { scale: 9.0 } }
  layers = lay(puzzle, progress)
  expect layers[1].pose.scale.is_near(2.5, 1e-9)
  expect layers[2].pose.scale > 2.6 and layers[2].fit.is_settled()

  progress.sheets[2] = SheetWork { resting: Pose { scale: 0.1 } }
  expect lay(puzzle, progress)[2].pose.scale.is_near(0.5, 1e-9)
}

test "a sheet that was left far away, with no size, is brought within reach" {
  lost = Pose { shift: point(9e9, -9e9), degrees: 725.0, scale: 0.0 }
  expect within_reach(lost) == Pose { shift: point(2600.0, -520.0), degrees: 5.0, scale: 0.5 }
}

test "a slanting wall darkens the cells that it crosses, and not the rest of its box" {
  plan = Plan { rooms: [], walls: [Rect { left: 0, top: -5, right: 500, bottom: 5 }], features: [] }
  sheet = Sheet { era: :regency, plan, survey: Pose {}, marks: [], size: origin }

  // It runs from (150, 50) to about (504, 404).
  lit = lit_cells([sheet], [Pose { shift: point(150.0, 50.0), degrees: 45.0 }])
  expect List.filled_by(54, cell => cell).filter(cell => not lit.has(cell)) == [0, 1, 10, 11, 20]
}
