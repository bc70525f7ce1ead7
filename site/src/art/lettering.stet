// What the surveyors wrote on their sheets.
import ../rules/plan { Era }
import ../rules/pose { Point, Pose, point }
import ../rules/rect { Rect }
import ../rules/sheet { Sheet }

// There's one for each era, in the same order.
pub table Surveyor | title: Str             | signature: Str           | measure: Str | measure_cm: F64 {
  laser            | "Ground floor"         | "Laser survey"           | "4 m"        | 400.0
  marsh            | "Plan for the Drains"  | "E. Marsh, engineer"     | "16 feet"    | 488.0
  loveday          | "The Principal Floor"  | "Mr. Loveday, architect" | "4 yards"    | 366.0
  crake            | "An Exact Draught"     | "Josiah Crake, surveyor" | "20 links"   | 402.0
  tey              | "A Platt of the Howse" | "Ralph Tey, mason"       | "1 perche"   | 503.0
}

pub fn surveyor_of(era: Era) -> Surveyor { Surveyor.all[Int(era)] }

// These run from the largest room to the smallest, and any rooms after that go unnamed.
table room_names(era: Era) -> List<Text> {
  :today     => ["Living", "Kitchen", "Dining", "Study", "Hall", "Den", "Utility", "Bath", "Store"]
  :edwardian => ["Billiards", "Dining", "Kitchen", "Smoking", "Hall", "Scullery", "Boots", "Coal"]
  :regency   => ["Saloon", "Library", "Music", "Kitchen", "Hall", "Pantry", "China", "Linen"]
  :georgian  => ["Great Hall", "Parlour", "Kitchen", "Dairy", "Larder", "Closet", "Still"]
  :jacobean  => ["Halle", "Parlor", "Kitchin", "Butterie", "Pantrie", "Chappel"]
}

// `pose` places the words on the paper.
pub data RoomLabel { key words: Text, pose: Pose }

pub fn room_labels(sheet: Sheet) -> List<RoomLabel> {
  names = room_names(sheet.era)
  rooms = sheet.plan.rooms.sorted_by(room => -room.area())
  List.filled_by(min(names.size, rooms.size), i => RoomLabel {
    words: copy names[i],
    pose: label_pose(sheet, rooms[i]),
  })
}

// A name runs along whichever walls are nearest to level, and steps up or down to avoid a feature.
fn label_pose(sheet: Sheet, room: Rect) -> Pose {
  centered = Pose {
    shift: sheet.survey.apply(room.middle().point()),
    degrees: (sheet.survey.degrees + 45.0).floor_mod(90.0) - 45.0,
    scale: sheet.survey.scale,
  }

  places = [0.0, 110.0, -110.0].map(step => centered.apply(point(0.0, step)))
  roomy = places.first_where(at => clearance(sheet, at) > 160)
  Pose { ..centered, shift: roomy else places.sorted_by(at => -clearance(sheet, at))[0] }
}

fn clearance(sheet: Sheet, at: Point) -> Int {
  gaps = sheet.marks.map(mark => ((mark - at).length() / sheet.survey.scale).to_int_clamped())
  gaps.min() else Int.max_value()
}
