import ../rules/ground { Rect }
import ../rules/plan { old_eras }

// This finds the clear cells a different way from the rules, by painting each wall onto the grid.
fn unpainted(plans: [Plan]) -> List<Int> {
  var cells = List.filled_by(54, cell => cell)
  for wall in plans.flat_map(plan => copy plan.walls) {
    for row in max(wall.top.floor_div(200), 0)..=min(wall.bottom.floor_div(200), 5) {
      for column in max(wall.left.floor_div(200), 0)..=min(wall.right.floor_div(200), 8) {
        cells.retain(cell => cell != row * 9 + column)
      }
    }
  }

  cells
}

fn run_together(a: Rect, b: Rect) -> Bool {
  across = min(a.right, b.right) - max(a.left, b.left)
  down = min(a.bottom, b.bottom) - max(a.top, b.top)
  min(across, down) > 0 and max(across, down) >= 300
}

test "every house has one clear cell, and each of its sheets matters and can be pinned" {
  house = build(each(1..=house_count))
  expect unpainted(house.plans) == [house.shaft]
  expect house.plans.all(plan => plan.features.size == 7)
  expect old_eras.map(era => house.plan(era).shared_with(house.plan(era.later()))) == [4, 4, 4, 3]
  for i in 1..5 {
    expect unpainted(house.plans[..i] + house.plans[i + 1..]).size > 1
    expect house.plans[i].walls.any(a => house.plans[i - 1].walls.any(b => run_together(a, b)))
  }
}
