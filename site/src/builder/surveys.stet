// Puts each plan on paper. No two surveyors share a scale or a north.
import random { Rng }
import ../rules/plan { Era, Plan, era_count }
import ../rules/pose { Bounds, Point, Pose, point, shortest_turn }
import ../rules/sheet { Sheet }

// A surveyor can be this many centimeters out, each way, in placing a feature.
const largest_slip = 3

const margin = 130.0
const title_height = 150.0

pub fn survey_all(edit rng: Rng, plans: [Plan]) -> List<Sheet> {
  claim result.size == era_count
  claim every i, sheet in result { Int(sheet.era) == i and sheet.plan == plans[i] }
  claim every sheet in result { sheet.marks.size == sheet.plan.features.size }

  scales = [1.0] + rng.sample([0.6, 0.65, 0.7, 0.76], 4)

  // The first old sheet is only tilted, which lets a new player see that it's the same house.
  quarter_turns = [0, 0] + rng.sample([1, 2, 3], 3)
  var sheets = List<Sheet>()
  for age, era in Era.all {
    tilt = if era == :today { 0 } else { rng.between(9, 21) * (rng.below(2) * 2 - 1) }
    degrees = shortest_turn(F64(quarter_turns[age] * 90 + tilt))
    sheets.push(draw(edit rng, era, plans[age], Pose { degrees, scale: scales[age] }))
  }

  sheets
}

// Cuts the paper to fit the drawing, with a strip for the title along the bottom.
fn draw(edit rng: Rng, era: Era, plan: Plan, turned: Pose) -> Sheet {
  claim result.era == era and result.plan == plan and result.marks.size == plan.features.size

  spots = plan.rooms.flat_map(room => room.corners()) + plan.features.map(feature => feature.spot)
  Bounds { low, high } = Bounds.around(spots.map(spot => turned.apply(spot.point())))
  size = high - low + point(2.0 * margin, 2.0 * margin + title_height)
  survey = Pose { ..turned, shift: -size / 2.0 + margin - low }
  var marks = List<Point>()
  for feature in plan.features {
    marks.push(survey.apply(feature.spot.point() + point(slip(edit rng), slip(edit rng))))
  }

  Sheet { era, plan, survey, marks, size }
}

fn slip(edit rng: Rng) -> F64 { F64(rng.between(-largest_slip, largest_slip)) }
