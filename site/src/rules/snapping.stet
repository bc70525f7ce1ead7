// Decides whether a sheet is close enough to snap to the walls beneath, and where that puts it.
import ./fit { largest_scale, smallest_scale }
import ./overlay { Overlay }
import ./pose { Pose, rounding_noise }
import ./stack { Layer, table_top }

// This is in centimeters, on the plan beneath.
const reach = 100.0 + rounding_noise

// Returns where the top sheet is to rest, or none if it isn't close. `layer` is how it lies now. A
// pin has its say as ever, and so leaves the sheet only the pose's turn and scale.
pub fn snapped_pose(overlay: Overlay, layer: Layer, beneath_pose: Pose) -> Pose? {
  // A sheet never snaps about a false pin, or against two.
  claim result is none
    or (layer.pins.size <= 1 and every fitted in layer.pins {
      overlay.top.plan.features[fitted.pin.above] == overlay.beneath.plan.features[fitted.pin.below]
    })

  // It takes paper to ground, ground to the paper beneath, and that to the table.
  claim if result is some(pose) {
    identical(pose, beneath_pose.after(overlay.beneath.survey).after(overlay.top.survey.inverse()))
  }

  // It keeps to the hand's limits.
  claim if result is some(pose) { 0.5 <= pose.scale <= 2.5 }
  claim if result is some(pose) and layer.pins.is_empty() {
    table_top.low.x <= pose.shift.x <= table_top.high.x
      and table_top.low.y <= pose.shift.y <= table_top.high.y
  }

  Overlay { top, beneath, survivors } = overlay
  pins = layer.pins.map(fitted => fitted.pin)
  if pins.size > 1 { return none }
  if pins.any(pin => top.plan.features[pin.above] != beneath.plan.features[pin.below]) {
    return none
  }

  // No point of a straight wall is further out than both of its ends.
  ends = survivors.flat_map(wall => [wall.from, wall.to])
  if not ends.all(end => (layer.ground_to_beneath.apply(end) - end).length() <= reach) {
    return none
  }

  // A hand can swing a pinned sheet off the table, so only a loose one has to stay on it.
  pose = beneath.ground_to_table(beneath_pose).after(top.true_pose())
  is_in_bounds = not pins.is_empty() or table_top.has(pose.shift)
  if is_in_bounds and smallest_scale <= pose.scale <= largest_scale { pose } else { none }
}
