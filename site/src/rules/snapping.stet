// Decides whether a sheet is close enough to snap to the walls beneath, and where that puts it.
import ./fit { largest_scale, smallest_scale }
import ./pins { Pins }
import ./pose { Pose, Segment, rounding_noise }
import ./sheet { Sheet }
import ./stack { Layer, table_top }

// This is in centimeters, on the plan beneath.
const reach = 100.0 + rounding_noise

// Returns where the sheet is to rest, or none if it isn't close. The `walls` are those that
// survived. A pin has its say as ever, and so leaves the sheet only the pose's turn and scale.
pub fn snapped_pose(
  sheet: Sheet,
  pins: Pins,
  layer: Layer,
  beneath: Sheet,
  beneath_pose: Pose,
  walls: [Segment],
) -> Pose? {
  // A sheet never snaps about a false pin, or against two.
  claim result is none
    or (pins.all.size <= 1 and every pin in pins.all {
      sheet.plan.features[pin.above] == beneath.plan.features[pin.below]
    })

  // It takes paper to ground, ground to the paper beneath, and that to the table.
  claim if result is some(pose) {
    identical(pose, beneath_pose.after(beneath.survey).after(sheet.survey.inverse()))
  }

  // It keeps to the hand's limits.
  claim if result is some(pose) { 0.5 <= pose.scale <= 2.5 }
  claim if result is some(pose) and pins.all.is_empty() {
    table_top.low.x <= pose.shift.x <= table_top.high.x
      and table_top.low.y <= pose.shift.y <= table_top.high.y
  }

  if pins.all.size > 1 { return none }
  if pins.all.any(pin => sheet.plan.features[pin.above] != beneath.plan.features[pin.below]) {
    return none
  }

  // No point of a straight wall is further out than both of its ends.
  placing = layer.fit.pose.after(sheet.survey)
  ends = walls.flat_map(wall => [wall.from, wall.to])
  if not ends.all(end => (placing.apply(end) - end).length() <= reach) { return none }

  // A hand can swing a pinned sheet off the table, so only a loose one has to stay on it.
  pose = beneath_pose.after(beneath.survey).after(sheet.true_pose())
  is_in_bounds = not pins.all.is_empty() or table_top.has(pose.shift)
  if is_in_bounds and smallest_scale <= pose.scale <= largest_scale { pose } else { none }
}
