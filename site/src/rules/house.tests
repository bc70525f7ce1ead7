import ./ground { Rect }
import ./plan { Feature }

fn well_at(x: Int) -> Feature { Feature { kind: :well, spot: Spot { x, y: -300 } } }

// Between them these plans block every cell but I6, which is the last.
fn sample_plans() -> List<Plan> {
  walls = [
    Rect { left: 0, top: 100, right: 1800, bottom: 300 },
    Rect { left: 0, top: 490, right: 1800, bottom: 510 },
    Rect { left: 0, top: 690, right: 1800, bottom: 710 },
    Rect { left: 0, top: 690, right: 1800, bottom: 910 },
    Rect { left: 0, top: 1090, right: 1599, bottom: 1110 },
  ]

  walls.map(wall => Plan { rooms: [], walls: [wall], features: [0, 500, 900].map(well_at) })
}

test "the drill goes through the one clear cell, and elsewhere strikes the newest wall" {
  house = House.check(sample_plans()) else panic("the sample is sound")
  expect house.shaft == 53 and house.drill(53) is none
  expect house.drill(0) == :today
  expect house.drill(30) == :regency
  expect house.drill(52) == :jacobean
}

test "a house is refused if a wall grazes its last clear cell, or if two cells are clear" {
  var plans = sample_plans()
  plans[4].walls[0].right = each(1600, 1399)
  expect House.check(plans) is none
}

test "a house is refused if a third feature has moved, is of another kind, or repeats one" {
  var plans = sample_plans()
  plans[each(0..5)].features[2] =
    each(well_at(901), Feature { ..well_at(900), kind: :oak }, well_at(0))
  expect House.check(plans) is none
}

expect House.check(sample_plans()[..4]) is none
