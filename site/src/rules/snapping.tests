import random
import ../answers { add_pins, careless_work, possible_pins, surviving_lines, true_pins }
import ../builder/builder { build, house_count }
import ./agreement { percent_agreeing }
import ./plan { Era, old_eras }
import ./pose { Segment, point, shortest_turn }
import ./progress { Progress, SheetWork }
import ./sheet { Puzzle }
import ./stack { lay }

fn snap_of(puzzle: Puzzle, progress: Progress, era: Era) -> Pose? {
  layers = lay(puzzle, progress)
  snapped_pose(Overlay(puzzle, era), layers[Int(era)], layers[Int(era.later())].pose)
}

// This takes the ground, as a sheet shows it, to the table.
fn ground_of(puzzle: Puzzle, progress: Progress, era: Era) -> Pose {
  lay(puzzle, progress)[Int(era)].pose.after(puzzle.sheet(era).survey)
}

// Rests a sheet where it belongs, but for an error that's measured on the plan beneath.
fn rest(edit progress: Progress, puzzle: Puzzle, era: Era, error: Pose = Pose {}) {
  progress.on(era).resting =
    ground_of(puzzle, progress, era.later()).after(error).after(puzzle.sheet(era).true_pose())
}

test "a sheet is close at 100 cm and not just beyond, on a plan beneath of any size" {
  puzzle = build(1)
  var progress = Progress {}
  progress.on(:edwardian).resting = Pose {
    shift: point(900.0, 600.0),
    degrees: 33.0,
    scale: each(0.6, 1.0, 1.8),
  }

  for (x, y, is_close) in [
    (60.0, 80.0, true), (0.0, -100.0, true), (0.0, -100.01, false), (71.0, 71.0, false),
  ] {
    rest(edit progress, puzzle, :regency, error: Pose { shift: point(x, y) })
    expect (snap_of(puzzle, progress, :regency) is not none) == is_close
  }
}

test "in every house, a sheet in its true place is close unless it has a false pin or two pins" {
  puzzle = build(each(1..=house_count))
  var placed = Progress {}
  for era in old_eras {
    rest(edit placed, puzzle, era)
    expect snap_of(puzzle, placed, era) is not none
    sound = true_pins(puzzle, era)
    for pin in possible_pins(puzzle, era) {
      var progress = copy placed
      add_pins(edit progress, puzzle, era, [pin])
      expect (snap_of(puzzle, progress, era) is not none) == sound.has(pin)
    }

    var twice = copy placed
    add_pins(edit twice, puzzle, era, sound[..2])
    expect snap_of(puzzle, twice, era) is none
  }
}

// This is a slow model. It measures on the table, at eleven points of each wall.
fn furthest_out(walls: [Segment], ground: Pose, ground_beneath: Pose) -> F64 {
  var furthest = 0.0
  for wall in walls {
    for i in 0..=10 {
      at = wall.from.mix(wall.to, F64(i) / 10.0)
      furthest = max(furthest, (ground.apply(at) - ground_beneath.apply(at)).length())
    }
  }

  furthest / ground_beneath.scale
}

test "in every house, on sheets that lie anyhow, just a close sheet snaps, and to its true place" {
  set_time_limit(120s)
  number = each(1..=house_count)
  puzzle = build(number)
  var rng = random.new(number), snaps = 0
  for _ in 0..40 {
    for era in old_eras {
      var progress = careless_work(edit rng, puzzle)
      progress.on(era) = SheetWork {}
      add_pins(edit progress, puzzle, era, rng.sample(true_pins(puzzle, era), rng.below(2)))

      (walls, beneath) = (surviving_lines(puzzle, era), ground_of(puzzle, progress, era.later()))
      is_loose = progress.on(era).pins.all.is_empty()

      // A hand could put the sheet in its place just if it stays there when it's rested there.
      rest(edit progress, puzzle, era)
      reached = ground_of(puzzle, progress, era)
      is_reachable = reached.scale.is_near(beneath.scale, 1e-9)
        and (not is_loose or furthest_out(walls, reached, beneath) < 1e-6)

      error = Pose { degrees: rng.float() * 8.0 - 4.0, scale: 0.95 + rng.float() * 0.1 }.putting(
        point(900.0, 600.0),
        point(830.0, 530.0) + point(rng.float(), rng.float()) * 140.0,
      )
      rest(edit progress, puzzle, era, error: error)
      is_near = furthest_out(walls, ground_of(puzzle, progress, era), beneath) <= 100.0
      found = snap_of(puzzle, progress, era)
      expect (found is not none) == (is_near and is_reachable)

      progress.make(puzzle.house, era, :place(found else continue))
      (snapped, fit) = (ground_of(puzzle, progress, era), lay(puzzle, progress)[Int(era)].fit)
      expect shortest_turn(snapped.degrees - beneath.degrees).abs() < 1e-9
      expect snapped.scale.is_near(beneath.scale, 1e-9) and fit.errors_mm.all(it => it == 0)

      // Each of a pin's two surveyors may be 3 cm out, each way.
      expect furthest_out(walls, snapped, beneath) < if is_loose { 1e-6 } else { 8.5 }
      expect percent_agreeing(walls, fit.pose.after(puzzle.sheet(era).survey)) == 100
      snaps += 1
    }
  }

  expect snaps >= 20
}

// The 1816 plan of the first house is drawn smaller than that of 1908, so it has to be set larger.
test "a sheet isn't close if its true size is more than a hand can give it" {
  puzzle = build(1)
  ratio = puzzle.sheet(:edwardian).survey.scale / puzzle.sheet(:regency).survey.scale
  for has_pin in [false, true] {
    for (size, is_close) in [(2.49, true), (2.51, false)] {
      var progress = Progress {}
      progress.on(:edwardian).resting = Pose { shift: point(900.0, 600.0), scale: size / ratio }
      if has_pin {
        add_pins(edit progress, puzzle, :regency, true_pins(puzzle, :regency)[..1])
      }

      rest(edit progress, puzzle, :regency)
      expect (snap_of(puzzle, progress, :regency) is not none) == is_close
    }
  }
}

test "a sheet whose true place is just off the table is close only if it has a pin" {
  puzzle = build(1)
  var progress = Progress {}
  rest(edit progress, puzzle, :regency)
  offset = progress.on(:regency).resting.shift - progress.on(:edwardian).resting.shift
  edge = if offset.x > 0.0 { table_top.high.x + 1.0 } else { table_top.low.x - 1.0 }
  progress.on(:edwardian).resting.shift.x = edge - offset.x
  rest(edit progress, puzzle, :regency)
  (ground, beneath) =
    (ground_of(puzzle, progress, :regency), ground_of(puzzle, progress, :edwardian))
  expect furthest_out(surviving_lines(puzzle, :regency), ground, beneath) < 2.0
  expect snap_of(puzzle, progress, :regency) is none
  add_pins(edit progress, puzzle, :regency, true_pins(puzzle, :regency)[..1])
  expect snap_of(puzzle, progress, :regency) is not none
}
