// These go by the words that the player reads.
import random
import ../answers { careless_work, pin_sets, possible_pins, true_pins, work_with_pins }
import ../builder/builder { build, house_count }
import ../words { advice_text }
import ./agreement { percent_agreeing }
import ./pins { Pin }
import ./plan { Era, old_eras }
import ./pose { Pose }
import ./sheet { Puzzle }
import ./stack { lay }

// No ring is chosen, and the sheet isn't close.
fn words_for(overlay: Overlay, layer: Layer, agreement: Percent) -> Text {
  situation = Situation { layer, agreement, is_close: false, picked: none }
  advice_text(advise(overlay, situation), overlay)
}

fn advice_for(puzzle: Puzzle, era: Era, pins: [Pin]) -> Text {
  overlay = Overlay(puzzle, era)
  layer = lay(puzzle, work_with_pins(puzzle, era, pins))[Int(era)]
  words_for(overlay, layer, percent_agreeing(overlay.survivors, layer.ground_to_beneath))
}

test "in every house, advice that names a true pin warns that it may be one" {
  set_time_limit(120s)
  puzzle = build(each(1..=house_count))
  for era in old_eras {
    for pins in pin_sets(possible_pins(puzzle, era)) {
      words = advice_for(puzzle, era, pins)
      for i, pin in pins {
        if true_pins(puzzle, era).has(pin) and words.contains("Pin {i + 1} ") {
          expect words.contains("true one")
        }
      }
    }
  }
}

test "in every house, two pins aren't said to agree if one is false, or to disagree if both are true" {
  set_time_limit(120s)
  puzzle = build(each(1..=house_count))
  for era in old_eras {
    for pins in pin_sets(possible_pins(puzzle, era)).filter(pins => pins.size == 2) {
      words = advice_for(puzzle, era, pins)
      if pins.all(pin => true_pins(puzzle, era).has(pin)) {
        expect words.starts_with("The walls agree") or words.starts_with("The walls only partly")
      } else {
        expect not words.starts_with("The walls agree")
      }
    }
  }
}

test "the advice on two pins changes at 50% and at 80%" {
  puzzle = build(1)
  overlay = Overlay(puzzle, :edwardian)
  layer = lay(puzzle, work_with_pins(puzzle, :edwardian, true_pins(puzzle, :edwardian)[..2]))[1]
  sentences = [0, 49, 50, 79, 80, 100].map(percent => words_for(overlay, layer, percent))
  expect sentences.map(words => copy words.words().list()[2])
    == ["disagree,", "disagree,", "only", "only", "agree", "agree"]
}

test "in every house, the advice warns of just the sheets that match the wrong way round" {
  set_time_limit(120s)
  number = each(1..=house_count)
  puzzle = build(number)
  var rng = random.new(number)
  for era in old_eras {
    overlay = Overlay(puzzle, era)
    for degrees in [0.0, 45.0, 90.0, -90.0, 90.01, -90.01, 135.0, 180.0, -179.0, 271.0] {
      // The sheet is this far from its true turn on the plan beneath, however that lies.
      var progress = careless_work(edit rng, puzzle)
      beneath = lay(puzzle, progress)[Int(era.later())].pose.after(puzzle.sheet(era.later()).survey)
      progress.on(era).resting =
        beneath.after(Pose { degrees }).after(puzzle.sheet(era).true_pose())
      layer = lay(puzzle, progress)[Int(era)]
      is_turned_round = progress.on(era).pins.all.size < 2 and 90.0 < degrees.abs() < 270.0
      for percent in [0, 79, 80, 100] {
        words = words_for(overlay, layer, percent)
        expect (words == "These walls match, but the sheet is the wrong way round.")
          == (is_turned_round and percent >= 80)
      }
    }
  }
}
