import ./answers { pin_sets, possible_pins, true_pins }
import ./builder/builder { build, house_count }
import ./rules/plan { old_eras }
import ./rules/progress { Progress }
import ./rules/stack { lay }

test "in every house, advice that names a true pin warns that it may be one" {
  set_time_limit(120s)
  puzzle = build(each(1..=house_count))
  for era in old_eras {
    for pins in pin_sets(possible_pins(puzzle, era)) {
      var progress = Progress {}
      for pin in pins { expect progress.on(era).pins.add(pin, puzzle.house, era) }
      words = advice(lay(puzzle, progress)[Int(era)].fit, era)
      for i, pin in pins {
        if true_pins(puzzle, era).has(pin) and words.contains("Pin {i + 1} ") {
          expect words.contains("true one")
        }
      }
    }
  }
}
