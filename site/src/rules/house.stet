// A house that keeps the puzzle's promises. Anything may propose one, and `House.check` decides.
import ./ground { Cell, cell_count, square }
import ./plan { Era, Plan, era_count, feature_count }
import ./rect { Spot }

pub type House { pub readonly plans: List<Plan>, pub readonly shaft: Cell }
  claim @plans.size == era_count
  // Any pin names real features, and any wall covers some ground.
  claim every plan in @plans { plan.features.size == feature_count }
  claim every plan in @plans {
    every wall in plan.walls { not wall.is_inside_out() }
  }
  // Each old plan shares at least three different features with the next.
  claim every plan in @plans { plan.has_distinct_features() }
  claim every i in 1..@plans.size {
    @plans[i].features.count(feature => @plans[i - 1].features.has(feature)) >= 3
  }
  // Exactly one cell is clear in all periods.
  claim every cell: Cell { is_clear(@plans, cell) == (cell == @shaft) }

pub fn House.check(take plans: List<Plan>) -> House? {
  if plans.size != era_count or not plans.all(plan => plan.has_distinct_features()) { return none }
  if plans.any(plan => plan.features.size != feature_count) { return none }
  if plans.any(plan => plan.walls.any(wall => wall.is_inside_out())) { return none }
  for i in 1..plans.size {
    if plans[i].shared_with(plans[i - 1]) < 3 { return none }
  }

  shaft = try only_clear_cell(plans)
  House { plans, shaft }
}

fn is_clear(plans: [Plan], cell: Cell) -> Bool { not plans.any(plan => plan.blocks(cell)) }

// This is none if no cell is clear, and also if several are.
pub fn only_clear_cell(plans: [Plan]) -> Cell? {
  claim if result is some(found) {
    every cell: Cell { is_clear(plans, cell) == (cell == found) }
  }

  var clear: Cell? = none
  for cell in 0..cell_count {
    if not is_clear(plans, cell) { continue }
    if clear is not none { return none }
    clear = cell
  }

  clear
}

pub fn House.plan(self, era: Era) -> read Plan { @plans[Int(era)] }

// This goes by points, and so doesn't rely on `Plan.blocks` or `Rect.touches`.
spec fn has_wall_in(plan: Plan, cell: Cell) -> Bool {
  any wall in plan.walls {
    any spot: Spot { wall.has(spot) and square(cell).has(spot) }
  }
}

// The newest era whose wall a drill would strike in this cell, or none if it goes right through.
pub fn House.drill(self, cell: Cell) -> Era? {
  claim (result is none) == (cell == @shaft)

  // A shaft that's allowed never cuts into any wall, of any century, at any point.
  claim if result is none {
    every plan in @plans {
      every wall in plan.walls {
        every spot: Spot { not (wall.has(spot) and square(cell).has(spot)) }
      }
    }
  }

  // A wall of the year that's named really lies in the cell, and no newer wall does.
  claim if result is some(era) {
    has_wall_in(@plan(era), cell) and every other: Era {
      if other.year > era.year { not has_wall_in(@plan(other), cell) }
    }
  }

  age = try @plans.find_where(plan => plan.blocks(cell))
  proof blocking_wall_lies_in_cell(@plans[age], cell)
  Era.all[age]
}

proof fn blocking_wall_lies_in_cell(plan: Plan, cell: Cell) {
  require plan.blocks(cell) and every wall in plan.walls { not wall.is_inside_out() }

  claim has_wall_in(plan, cell)

  if plan.walls.first_where(it => it.touches(square(cell))) is some(wall) {
    // They both have the top left corner of their overlap.
    corner = Spot { x: max(wall.left, square(cell).left), y: max(wall.top, square(cell).top) }
    prove wall.has(corner) and square(cell).has(corner)
  }
}
