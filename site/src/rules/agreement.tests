import random
import ../answers { pin_sets, possible_pins, surviving_lines, true_pins, work_with_pins }
import ../builder/builder { build, house_count }
import ./plan { old_eras }
import ./pose { point }
import ./stack { lay }

fn wall(x: F64, y: F64, to_x: F64, to_y: F64) -> Segment {
  Segment { from: point(x, y), to: point(to_x, to_y) }
}

fn slid(x: F64, y: F64) -> Pose { Pose { shift: point(x, y) } }

const one_wall: List<Segment> = [wall(-500.0, 0.0, 500.0, 0.0)]

test "a wall agrees at 30 cm and at 5°, and not just beyond" {
  expect [0.0, 30.0, -30.0, 30.01].map(y => percent_agreeing(one_wall, slid(0.0, y)))
    == [100, 100, 100, 0]
  short: List<Segment> = [wall(-100.0, 0.0, 100.0, 0.0)]
  expect [5.0, -5.0, 175.0, 5.01, 90.0].map(degrees => percent_agreeing(short, Pose { degrees }))
    == [100, 100, 100, 0, 0]
}

test "a wall agrees a little way past the end of the other" {
  // 18 cm to one side, the 30 cm reach 24 cm past the end.
  expect percent_agreeing(one_wall, slid(404.0, 18.0)) == 62
  [lit] = agreeing_stretches(one_wall, slid(404.0, 18.0)) else panic("there's one stretch")
  expect lit.from == point(-500.0, 0.0) and lit.to.x.is_near(120.0, 0.001)
}

test "the figure is the smaller share, and the 30 cm are measured on the plan beneath" {
  expect percent_agreeing(one_wall, Pose { scale: 0.5 }) == 56
  expect percent_agreeing(one_wall, Pose { scale: 2.0 }) == 53
}

test "a wall can agree with any other, whichever way that ran, and counts once if two are near" {
  corner = one_wall + [wall(0.0, 1000.0, 0.0, 2000.0)]
  expect percent_agreeing(corner, Pose { degrees: 90.0, shift: point(0.0, 1500.0) }) == 50
  expect percent_agreeing(one_wall + [wall(-500.0, 40.0, 500.0, 40.0)], slid(0.0, 35.0)) == 50
  expect percent_agreeing(one_wall + [wall(-500.0, 40.0, 500.0, 40.0)], slid(0.0, 20.0)) == 100
}

test "in every house, a settled sheet reads 100%, and two or more pins with a false one never do" {
  set_time_limit(120s)
  puzzle = build(each(1..=house_count))
  for era in old_eras {
    (walls, sound) = (surviving_lines(puzzle, era), true_pins(puzzle, era))
    for pins in pin_sets(possible_pins(puzzle, era)).filter(pins => pins.size >= 2) {
      layer = lay(puzzle, work_with_pins(puzzle, era, pins))[Int(era)]
      percent = percent_agreeing(walls, layer.ground_to_beneath)
      if layer.fit.is_settled() { expect percent == 100 }
      if not pins.all(pin => sound.has(pin)) { expect percent < 100 }
    }
  }
}

// The rest is a slow model. It takes a point every two centimeters or so, and asks whether that's
// within 30 cm of a wall of the other sheet that runs within 5° of its own.
fn distance(at: Point, line: Segment) -> F64 {
  run = line.to - line.from
  (line.from + run * ((at - line.from).dot(run) / run.dot(run)).clamp(0.0, 1.0) - at).length()
}

fn bearing(line: Segment) -> F64 {
  (line.to.y - line.from.y).atan2(line.to.x - line.from.x).to_degrees()
}

fn sampled_percent(lines: [Segment], others: [Segment]) -> F64 {
  var agreeing = 0.0, whole = 0.0
  for line in lines {
    length = (line.to - line.from).length()
    count = (length / 2.0).ceil().to_int_clamped()
    parallel = others.filter(other => {
      angle = (bearing(line) - bearing(other)).floor_mod(180.0)
      min(angle, 180.0 - angle) <= 5.0
    })

    for i in 0..count {
      at = line.from.mix(line.to, (F64(i) + 0.5) / F64(count))
      if parallel.any(other => distance(at, other) <= 30.0) { agreeing += length / F64(count) }
    }

    whole += length
  }

  agreeing / whole * 100.0
}

fn total_length(lines: [Segment]) -> F64 {
  var total = 0.0
  for line in lines { total += (line.to - line.from).length() }
  total
}

test "in every house, the figure and the lit walls match a point-by-point measure" {
  set_time_limit(120s)
  number = each(1..=house_count)
  puzzle = build(number)
  var rng = random.new(number)
  for era in old_eras {
    walls = surviving_lines(puzzle, era)
    for _ in 0..25 {
      // Some wall is laid roughly on some other, or on itself.
      (from, to) = (walls[rng.below(walls.size)], walls[rng.below(walls.size)])
      to_beneath = Pose {
        degrees: bearing(to)
          - bearing(from)
          + [0.0, 0.0, 180.0][rng.below(3)]
          + rng.float() * 12.0
          - 6.0,
        scale: 0.8 + rng.float() * 0.4,
      }.putting(from.at(0.5), to.at(0.5) + point(rng.float(), rng.float()) * 80.0 - 40.0)

      placed =
        walls.map(it => Segment { from: to_beneath.apply(it.from), to: to_beneath.apply(it.to) })
      (above, beneath) = (sampled_percent(placed, walls), sampled_percent(walls, placed))
      expect F64(percent_agreeing(walls, to_beneath)).is_near(min(above, beneath), 0.75)
      lit = agreeing_stretches(walls, to_beneath)
      expect (total_length(lit) / total_length(walls) * 100.0).is_near(above, 0.25)
      expect lit.all(it => sampled_percent([it.moved(to_beneath)], walls) > 99.9)
    }
  }
}
