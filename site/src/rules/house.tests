import ./plan { Feature }
import ./rect { Rect }

fn well_at(x: Int) -> Feature { Feature { kind: :well, spot: Spot { x, y: -300 } } }

// The three wells are on every plan, and the four yews on just one.
fn sample_features(age: Int) -> List<Feature> {
  yews = List.filled_by(4, i => Feature { kind: :yew, spot: Spot { x: i * 400, y: 1500 + age } })
  [0, 500, 900].map(well_at) + yews
}

// Between them these plans block every cell but I6, which is the last.
fn sample_plans() -> List<Plan> {
  walls = [
    Rect { left: 0, top: 100, right: 1800, bottom: 300 },
    Rect { left: 0, top: 490, right: 1800, bottom: 510 },
    Rect { left: 0, top: 690, right: 1800, bottom: 710 },
    Rect { left: 0, top: 690, right: 1800, bottom: 910 },
    Rect { left: 0, top: 1090, right: 1599, bottom: 1110 },
  ]

  List.filled_by(5, age => Plan { rooms: [], walls: [walls[age]], features: sample_features(age) })
}

test "the drill goes through the one clear cell, and elsewhere strikes the newest wall" {
  house = House.check(sample_plans()) else panic("the sample is sound")
  expect house.shaft == 53 and house.drill(53) is none
  expect house.drill(0) == :today
  expect house.drill(30) == :regency
  expect house.drill(52) == :jacobean
}

test "a house is refused if a wall grazes its last clear cell, or if two cells are clear" {
  var plans = sample_plans()
  plans[4].walls[0].right = each(1600, 1399)
  expect House.check(plans) is none
}

test "a house is refused if a third feature has moved, is of another kind, or repeats one" {
  var plans = sample_plans()
  plans[each(0..5)].features[2] =
    each(well_at(901), Feature { ..well_at(900), kind: :oak }, well_at(0))
  expect House.check(plans) is none
}

test "a house is refused if a plan has a feature too few or too many, or a wall that's inside out" {
  var plans = sample_plans()
  edit plan = plans[each(0..5)]
  match each(0, 1, 2, 3) {
    0 => plan.features.truncate(6)
    1 => plan.features.push(well_at(1300))
    2 => plan.walls.push(Rect { left: 110, top: 50, right: 90, bottom: 150 })
    else => plan.walls.push(Rect { left: 50, top: 110, right: 150, bottom: 90 })
  }

  expect House.check(plans) is none
}

expect House.check(sample_plans()[..4]) is none
