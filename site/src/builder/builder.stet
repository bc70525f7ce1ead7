// Builds a house from its number. The same number always gives the same house.
import random { Rng }
import ../rules/house { House, only_clear_cell }
import ../rules/plan { Era, Plan }
import ./landmarks
import ./rooms

// The searches here aren't proved to end, so there are few enough houses to test every one.
pub const house_count = 60

pub type HouseNumber = Int where 1 <= it <= house_count

pub fn build(number: HouseNumber) -> House {
  var rng = random.new(number)
  loop {
    bare = rooms.lay_out(edit rng)
    if furnish(edit rng, bare) is some(plans) and House.check(plans) is some(house) { return house }
  }
}

fn furnish(edit rng: Rng, take plans: List<Plan>) -> List<Plan>? {
  shaft = try only_clear_cell(plans)
  for age, era in Era.all {
    later = copy plans[Int(era.later())].features
    for _ in 0..40 {
      plans[age].features = landmarks.propose(edit rng, era, plans[age], later, shaft) else continue
      break
    }

    if plans[age].features.is_empty() { return none }
  }

  plans
}
