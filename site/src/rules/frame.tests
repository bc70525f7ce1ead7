import random
import ../answers { careless_work }
import ../builder/builder { build, house_count }
import ./stack { lay, table_top }

expect whole_table.bounds() == table_top

fn ring(x: i32, y: i32) -> Ring { Ring { x, y } }

test "the view stays, slides or draws back, by no more than the rings need" {
  wanted = [ring(10_000, 0), ring(10_000, 4000)]
  expect Frame.around(wanted, [ring(24_400, 0)]) == whole_table
  expect Frame.around(wanted, [ring(25_000, 0)]) == Frame { ..whole_table, left: -5400 }
  expect Frame.around(wanted, [ring(46_000, 0)]) == Frame { left: 8000, top: -8100, step: 500 }
}

test "the view closes in on rings that would be crowded, and lets the others go" {
  frame = Frame.around([ring(0, 0), ring(400, 100)], [ring(20_000, 0)])
  expect frame.step == 100 and frame.left == -400
}

// This is worked out in pixels, for a phone whose glass is 300 across and whose rings are 24.
fn can_tap_all(places: [Point], view: Bounds) -> Bool {
  pixels = places.map(at => (at - view.low) * 300.0 / view.size().x)
  pixels.all(at => 12.0 < at.x < 288.0 and 12.0 < at.y < 205.0)
    and pixels.all(at => pixels.count(other => (other - at).length() < 14.0) == 1)
}

test "in every house, careless play leaves all rings and targets where a finger can tap them" {
  set_time_limit(120s)
  number = each(1..=house_count)
  puzzle = build(number)
  var rng = random.new(number)
  for _ in 0..300 {
    layers = lay(puzzle, careless_work(edit rng, puzzle))
    places = List.filled_by(5, i => puzzle.sheets[i].marks.map(mark => layers[i].pose.apply(mark)))
    for top in 1..5 {
      for (wanted, other) in [(top, top - 1), (top - 1, top)] {
        frame = Frame.around(places[wanted].map(Ring.at), places[other].map(Ring.at))
        expect can_tap_all(places[wanted], frame.bounds())
      }
    }
  }
}
