import random { Rng }
import ../answers { careless_work, possible_pins }
import ../builder/builder { build, house_count }
import ./plan { old_eras }
import ./sheet { Puzzle }
import ./stack { lay }

// This may be a pin between unlike features, or the pull of one that isn't there.
fn careless_move(edit rng: Rng, puzzle: Puzzle, era: Era, work: SheetWork) -> Move {
  pose = careless_work(edit rng, puzzle).on(era).resting
  pin = rng.sample(possible_pins(puzzle, era), 1)[0]
  match rng.below(10) {
    0 => :start_again
    1 => :read_archive
    2 | 3 => :place(pose)
    4 => :pull(work.pins.all.first() else pin, pose)
    5 => :pull(pin, pose)
    6 => :pin(Pin { above: rng.below(7), below: rng.below(7) }, pose)
    else => :pin(pin, pose)
  }
}

test "in every house, a step that's taken back at once leaves each sheet's place, errors and flag" {
  set_time_limit(120s)
  number = each(1..=house_count)
  puzzle = build(number)
  var rng = random.new(number), steps = 0
  for _ in 0..10 {
    for era in old_eras {
      var progress = careless_work(edit rng, puzzle)
      layers = lay(puzzle, progress)
      move = careless_move(edit rng, puzzle, era, progress.on(era))
      step = progress.make(puzzle.house, era, move) else continue
      progress.make(puzzle.house, era, :undo(step))
      expect lay(puzzle, progress) == layers
      steps += 1
    }
  }

  expect steps >= 10
}

test "a sheet's steps can all be taken back in turn, whatever else was done between them" {
  set_time_limit(120s)
  number = each(1..=house_count)
  puzzle = build(number)
  var rng = random.new(number), progress = Progress {}, steps = List<(Era, SheetWork, Step)>()
  for _ in 0..80 {
    era = old_eras[rng.below(4)]
    was = progress.on(era)
    move = careless_move(edit rng, puzzle, era, was)
    if progress.make(puzzle.house, era, move) is some(step) { steps.push((era, was, step)) }
  }

  // The sheets are undone one at a time, and not in the order that they were played.
  for (era, was, step) in reverse steps.sorted_by(entry => Int(entry.0)) {
    var expected = copy progress
    expected.on(era) = SheetWork { ..was, has_read_archive: progress.on(era).has_read_archive }
    expect progress.make(puzzle.house, era, :undo(step)) is none and progress == expected
  }

  expect progress.sheets.all(work => work.pins.all.is_empty())
}

test "a step isn't taken back once its pins have been added to, pulled or put in another order" {
  house = build(1).house
  (stair, pillar, well) =
    (Pin { above: 0, below: 1 }, Pin { above: 1, below: 2 }, Pin { above: 2, below: 4 })
  var progress = Progress {}
  progress.make(house, :edwardian, :pin(stair, as_dealt))
  step = progress.make(house, :edwardian, :pin(pillar, as_dealt)) else panic("a pin is a step")
  change: Move = each(:pin(well, Pose {}), :pull(stair, Pose {}), :pin(stair, Pose {}))
  progress.make(house, :edwardian, change)
  changed = progress
  progress.make(house, :edwardian, :undo(step))
  expect progress == changed and not step.can_be_undone(progress.on(:edwardian))
}
