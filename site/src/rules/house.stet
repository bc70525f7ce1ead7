// A house that keeps the puzzle's promises. Anything may propose one, and `House.check` decides.
import ./ground { Cell, Spot, cell_count, square }
import ./plan { Era, Plan, era_count }

pub type House { pub readonly plans: List<Plan>, pub readonly shaft: Cell }
  claim @plans.size == era_count
  // Each old plan shares at least three different features with the next.
  claim every plan in @plans { plan.has_distinct_features() }
  claim every i in 1..@plans.size { @plans[i].shared_with(@plans[i - 1]) >= 3 }
  // Exactly one cell is clear in all periods.
  claim every cell: Cell { is_clear(@plans, cell) == (cell == @shaft) }

pub fn House.check(take plans: List<Plan>) -> House? {
  if plans.size != era_count or not plans.all(plan => plan.has_distinct_features()) { return none }
  for i in 1..plans.size {
    if plans[i].shared_with(plans[i - 1]) < 3 { return none }
  }

  shaft = try only_clear_cell(plans)
  House { plans, shaft }
}

fn is_clear(plans: [Plan], cell: Cell) -> Bool { not plans.any(plan => plan.blocks(cell)) }

// This is none if no cell is clear, and also if several are.
pub fn only_clear_cell(plans: [Plan]) -> Cell? {
  claim if result is some(found) {
    every cell: Cell { is_clear(plans, cell) == (cell == found) }
  }

  var clear: Cell? = none
  for cell in 0..cell_count {
    if not is_clear(plans, cell) { continue }
    if clear is not none { return none }
    clear = cell
  }

  clear
}

pub fn House.plan(self, era: Era) -> read Plan { @plans[Int(era)] }

// The newest era whose wall a drill would strike in this cell, or none if it goes right through.
pub fn House.drill(self, cell: Cell) -> Era? {
  claim (result is none) == (cell == @shaft)

  // A shaft that's allowed never cuts into any wall, of any century, at any point.
  claim if result is none {
    every plan in @plans {
      every wall in plan.walls {
        every spot: Spot { not (wall.has(spot) and square(cell).has(spot)) }
      }
    }
  }

  Era.all[try @plans.find_where(plan => plan.blocks(cell))]
}
