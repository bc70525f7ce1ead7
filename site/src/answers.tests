// Right and wrong answers to a puzzle, for tests that play it.
import random { Rng }
import ./rules/pins { Pin }
import ./rules/plan { Era, old_eras }
import ./rules/pose { Pose, Segment, point }
import ./rules/progress { Progress }
import ./rules/sheet { Puzzle }
import ./rules/survival { surviving_walls }

pub fn true_pins(puzzle: Puzzle, era: Era) -> List<Pin> {
  var pins = List<Pin>()
  for above, feature in puzzle.house.plan(era).features {
    below = puzzle.house.plan(era.later()).features.find(feature) else continue
    pins.push(Pin { above, below })
  }

  pins
}

// These are all the pins that the page allows, true or false.
pub fn possible_pins(puzzle: Puzzle, era: Era) -> List<Pin> {
  var pins = List<Pin>()
  for above, feature in puzzle.house.plan(era).features {
    for below, other in puzzle.house.plan(era.later()).features {
      if feature.kind == other.kind { pins.push(Pin { above, below }) }
    }
  }

  pins
}

// These are all the sets of the pins in which no feature has two.
pub fn pin_sets(pins: [Pin]) -> List<List<Pin>> {
  first = pins.first() else return [[]]
  others = pins[1..].filter(pin => pin.above != first.above and pin.below != first.below)
  pin_sets(others).map(rest => rest + [first]) + pin_sets(pins[1..])
}

pub fn surviving_lines(puzzle: Puzzle, era: Era) -> List<Segment> {
  surviving_walls(puzzle.house.plan(era), puzzle.house.plan(era.later())).map(it => it.diagonal())
}

// Each of the pins has to be accepted.
pub fn add_pins(edit progress: Progress, puzzle: Puzzle, era: Era, pins: [Pin]) {
  for pin in pins { expect progress.on(era).pins.add(pin, puzzle.house, era) }
}

// This is the work on a house where nothing has been done but to make these pins.
pub fn work_with_pins(puzzle: Puzzle, era: Era, pins: [Pin]) -> Progress {
  var progress = Progress {}
  add_pins(edit progress, puzzle, era, pins)
  progress
}

// Each sheet is left anywhere that a hand could leave it, and then given a few pins at random.
pub fn careless_work(edit rng: Rng, puzzle: Puzzle) -> Progress {
  var progress = Progress {}
  for era in old_eras {
    progress.on(era).resting = Pose {
      shift: point(F64(rng.between(-600, 2600)), F64(rng.between(-520, 1800))),
      degrees: F64(rng.between(-180, 179)),
      scale: [0.5, 1.0, 1.5, 2.5][rng.below(4)],
    }

    count = rng.between(0, 4)
    add_pins(edit progress, puzzle, era, rng.sample(possible_pins(puzzle, era), count))
  }

  progress
}
