// The moves that a player can make on the top sheet. Each is saved at once.
import widgets/toasts
import ../rules/pins { Pin }
import ../rules/plan { FeatureId }
import ../rules/pose { Pose }
import ../rules/progress { Move, as_dealt }
import ../words { mismatch }
import ./game
import ./glide
import ./picking
import ./saves
import ./sheets
import ./undo
import ./walls

pub fn move_to(pose: Pose) {
  if sheets.freedom == :fixed { return }
  glide.finish()
  make(:place(pose))
}

// This is saved as a move by hand, which changes no pin, as `Progress.make` claims.
pub fn snap() {
  // Another tab may have pinned this sheet, or moved the one beneath.
  saves.catch_up()
  pose = walls.snapped else return
  glide.set_off(sheets.drawn_pose)
  make(:place(pose))
}

pub fn pin_to(below: FeatureId) {
  above = picking.picked else return
  pin = Pin { above, below }
  if not pin.joins_alike(game.puzzle.house, game.top_era) {
    (upper, lower) = (sheets.top.plan.features[above], sheets.beneath.plan.features[below])
    toasts.show(mismatch(upper.kind, lower.kind), kind: :warning)
    return
  }

  refit(:pin(pin, sheets.top_layer.pose))
}

pub fn pull(pin: Pin) { refit(:pull(pin, sheets.top_layer.pose)) }
pub fn read_archive() { make(:read_archive) }
pub fn reset_pins_and_pose() { refit(:start_again) }

// This takes no pins, not even any that another tab has just added.
pub fn reset_pose() { refit(:place(as_dealt)) }

pub fn take_back() {
  step = undo.take_last_step() else return
  refit(:undo(step))
}

fn refit(move: Move) {
  glide.set_off(sheets.drawn_pose)
  picking.pick(none)
  make(move)
}

fn make(move: Move) {
  step = saves.save_move(game.puzzle.house, game.top_era, move) else return
  undo.remember(step)
}
