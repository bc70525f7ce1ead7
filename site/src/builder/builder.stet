// Builds a house from its number. The same number always gives the same house.
import random { Rng }
import ../rules/ground { Cell }
import ../rules/house { House, only_clear_cell }
import ../rules/plan { Era, Feature, Plan }
import ../rules/sheet { Puzzle }
import ./fairness { is_fair }
import ./landmarks
import ./rooms
import ./surveys

// The searches here aren't proved to end, so there are few enough houses to test every one.
pub const house_count = 60

pub type HouseNumber = Int where 1 <= it <= house_count

// After this many tries at one plan's features, it's quicker to start the house again.
const patience = 60

pub fn build(number: HouseNumber) -> Puzzle {
  var rng = random.new(number)
  loop {
    bare = rooms.lay_out(edit rng)
    plans = furnish(edit rng, bare) else continue
    house = House.check(plans) else continue
    sheets = surveys.survey_all(edit rng, house.plans)
    return Puzzle(house, sheets)
  }
}

fn furnish(edit rng: Rng, take plans: List<Plan>) -> List<Plan>? {
  shaft = try only_clear_cell(plans)
  var later = List<Feature>()
  for age, era in Era.all {
    later = try fair_features(edit rng, era, plans[age], later, shaft)
    plans[age].features = later
  }

  plans
}

fn fair_features(
  edit rng: Rng,
  era: Era,
  plan: Plan,
  later: [Feature],
  shaft: Cell,
) -> List<Feature>? {
  for _ in 0..patience {
    features = landmarks.propose(edit rng, era, plan, later, shaft) else continue
    if is_fair(features, later) { return features }
  }

  none
}
