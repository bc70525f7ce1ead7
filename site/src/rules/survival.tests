import ../builder/builder { build, house_count }
import ./plan { Era, old_eras }

fn rect(left: Int, top: Int, right: Int, bottom: Int) -> Rect { Rect { left, top, right, bottom } }
fn plan_of(take rooms: List<Rect>) -> Plan { Plan { rooms, walls: [], features: [] } }

test "four stretches of the first house survive from 1908, and they come to 41.38 m" {
  house = build(1).house
  stretches = surviving_walls(house.plan(:edwardian), house.plan(:today))
  expect stretches.sorted_by(it => (it.left, it.top)) == [
    rect(-60, 80, -60, 1260),     // The left wall.
    rect(-60, 1260, 1309, 1260),  // The bottom wall.
    rect(1309, 80, 1309, 1260),   // The wall down through column G.
    rect(1860, 80, 1860, 489),    // The upper right wall.
  ]

  expect stretches.sum(it => it.width() + it.height()) == 4138
}

test "a wall between two rooms counts once, and walls that only cross or meet don't count" {
  older = plan_of([rect(0, 0, 400, 600), rect(400, 0, 800, 600)])
  later = plan_of([rect(400, 100, 900, 300), rect(400, 300, 900, 500), rect(-300, -300, 0, 0)])
  expect surviving_walls(older, later) == [rect(400, 100, 400, 500)]
  expect surviving_walls(older, plan_of([])) == []
}

// These are the middles of each centimeter of the lines, in half centimeters.
fn centimeters(lines: [Rect]) -> List<(Int, Int)> {
  lines.flat_map(line => {
    List.filled_by(line.width(), i => ((line.left + i) * 2 + 1, line.top * 2))
      + List.filled_by(line.height(), i => (line.left * 2, (line.top + i) * 2 + 1))
  })
}

// This goes by the walls that are drawn, and not by the rooms.
fn walled(plan: Plan, era: Era) -> Set<(Int, Int)> {
  Set.of(centimeters(plan.walls.map(wall => wall.grown(-era.wall_thickness / 2))))
}

test "in every house, what survives is each centimeter that both plans draw a wall on, once" {
  set_time_limit(120s)
  house = build(each(1..=house_count)).house
  for era in old_eras {
    (older, later) = (house.plan(era), house.plan(era.later()))
    var shared = List<(Int, Int)>()
    beneath = walled(later, era.later())
    for bit in walled(older, era) {
      if beneath.has(bit) { shared.push(bit) }
    }

    expect not shared.is_empty()
    expect centimeters(surviving_walls(older, later)).sorted() == shared.sorted()
  }
}
