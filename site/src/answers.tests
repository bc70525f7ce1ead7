// The answers to a puzzle, for tests that play it.
import ./rules/pins { Pin }
import ./rules/plan { Era }
import ./rules/sheet { Puzzle }

pub fn true_pins(puzzle: Puzzle, era: Era) -> List<Pin> {
  var pins = List<Pin>()
  for above, feature in puzzle.house.plan(era).features {
    below = puzzle.house.plan(era.later()).features.find(feature) else continue
    pins.push(Pin { above, below })
  }

  pins
}
