// A plan as its surveyor put it on paper, at his own scale and with his own north.
import ./house { House }
import ./plan { Era, FeatureId, Plan, era_count }
import ./pose { Point, Pose, point }

pub data Sheet {
  era: Era,
  plan: Plan,
  survey: Pose,        // This takes the ground to the paper, whose middle is the origin.
  marks: List<Point>,  // These are where the features were drawn, each a little out.
  size: Point,
}

// The pose that lays the sheet exactly over the ground that it shows.
pub fn Sheet.true_pose(self) -> Pose { @survey.inverse() }

// This takes the ground, as the sheet shows it, to the table. `pose` takes the paper there.
pub fn Sheet.ground_to_table(self, pose: Pose) -> Pose { pose.after(@survey) }

pub fn Sheet.corners(self) -> List<Point> {
  (x, y) = (@size.x / 2.0, @size.y / 2.0)
  [point(-x, -y), point(x, -y), point(x, y), point(-x, y)]
}

// This is "Well", or "Well b" if it's the second of several.
pub fn Sheet.name_of(self, id: FeatureId) -> Text {
  kind = @plan.features[id].kind
  if @plan.features.count(other => other.kind == kind) == 1 { return kind.title }
  earlier = @plan.features[..id].count(other => other.kind == kind)
  "{kind.title} {"abcdefg"[earlier..earlier + 1]}"
}

pub type Puzzle { pub readonly house: House, pub readonly sheets: List<Sheet> }
  // Each year's sheet shows that year's plan, so the walls that are drawn are those that are
  // struck.
  claim are_drawn_from(@sheets, @house)

spec fn are_drawn_from(sheets: [Sheet], house: House) -> Bool {
  sheets.size == era_count
    and every i, sheet in sheets { Int(sheet.era) == i and sheet.plan == house.plans[i] }
    and every sheet in sheets { sheet.marks.size == sheet.plan.features.size }
}

pub fn Puzzle.new(take house: House, take sheets: List<Sheet>) -> Puzzle {
  proved require are_drawn_from(sheets, house)

  Puzzle { house, sheets }
}

pub fn Puzzle.sheet(self, era: Era) -> read Sheet { @sheets[Int(era)] }
