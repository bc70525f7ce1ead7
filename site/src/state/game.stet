// What's on the table, and the moves that a player can make.
import widgets/toasts
import ../builder/builder
import ../rules/agreement { agreeing_stretches, percent_agreeing }
import ../rules/ground { Cell }
import ../rules/handling { freedom_with }
import ../rules/overlay { Overlay }
import ../rules/pins { Pin }
import ../rules/plan { Era, FeatureId, old_eras }
import ../rules/pose { Pose }
import ../rules/progress { Move, Step, as_dealt }
import ../rules/snapping { snapped_pose }
import ../rules/stack
import ../words { mismatch }
import ./glide
import ./saves

pub live puzzle = builder.build(saves.number)
pub live progress = saves.progress.vetted(@puzzle.house)
pub live layers = stack.lay(@puzzle, @progress)
pub live unsettled = old_eras.filter(era => not @layers[Int(era)].fit.is_settled())
pub live is_solved = @progress.is_solved

pub type Stage = pinning(Era) | drilling

pub const stages: List<Stage> = old_eras.map(era => Stage.pinning(era)) + [Stage.drilling]

pub var stage = Stage.pinning(:edwardian)

// This is the era of the top sheet. Older sheets are still in the drawer.
pub live top = if @stage is :pinning(era) { era } else { Era.jacobean }

pub live top_sheet = @puzzle.sheet(@top)
pub live top_layer = @layers[Int(@top)]
pub live pins = @top_layer.pins
pub live work = @progress.on(@top)
pub live freedom = freedom_with(@work.pins)
pub live drawn_pose = glide.toward(@top_layer.pose)

// These are where the sheets on the table are drawn, from the bottom up.
pub live poses = @layers[..Int(@top)].map(layer => layer.pose) + [@drawn_pose]
pub live lit = stack.lit_cells(@puzzle.sheets[..@poses.size], @poses)

pub live sheet_beneath = @puzzle.sheet(@top.later())

pub live overlay = Overlay(@puzzle, @top)
pub live survivors = @overlay.survivors

// Like the errors, this is for the sheet at rest, so that a glide can't misjudge its pins.
pub live agreement = percent_agreeing(@survivors, @top_layer.ground_to_beneath)

live pose_beneath = @layers[Int(@top.later())].pose
live table_to_beneath = @sheet_beneath.ground_to_table(@pose_beneath).inverse()

pub live lit_walls =
  agreeing_stretches(@survivors, @table_to_beneath.after(@top_sheet.ground_to_table(@drawn_pose)))

live snapped = snapped_pose(@overlay, @top_layer, @pose_beneath)

pub live is_close = @snapped is not none

// The pins that are shown join like to like, wherever they came from.
tested claim every pin in @work.pins.all {
  @top_sheet.plan.features[pin.above].kind == @sheet_beneath.plan.features[pin.below].kind
}

// These are where the two sheets' features are on the table.
pub live marks_above = @top_sheet.marks.map(mark => @drawn_pose.apply(mark))
pub live marks_below = @sheet_beneath.marks.map(mark => @pose_beneath.apply(mark))

// This is the top sheet's half of a pin that's waiting for its other half.
pub var picked: FeatureId? = none

// These are each sheet's steps, oldest first. They're never saved.
var steps = Map<Era, List<Step>>()

// A step is checked against the work as it's saved, which may have pins that aren't shown.
pub live can_undo = saves.progress_at(saves.number) is some(saved)
  and @steps.get(@top)?.last() is some(step)
  and step.can_be_undone(saved.on(@top))

// Playing the house again erases its work, whether that's done in this tab or another.
task forget_erased_steps {
  run while saves.progress_at(saves.number) is none

  @steps.clear()
}

pub fn go_to(next: Stage) {
  glide.finish()
  @picked = none
  @stage = next
}

pub live next_stage = if @unsettled.first() is some(era) {
  Stage.pinning(era)
} else {
  Stage.drilling
}

// A house opens where its work was left, with nothing to take back.
task resume {
  restart on saves.number

  @steps.clear()
  go_to(if @is_solved { :drilling } else { @next_stage })
}

pub fn start_house_again() {
  saves.erase(saves.number)
  go_to(stages[0])
}

pub fn drill(cell: Cell) { saves.save_hole(@puzzle.house, cell) }

pub fn move_to(pose: Pose) {
  if @freedom == :fixed { return }
  glide.finish()
  make(:place(pose))
}

// This is saved as a move by hand, which changes no pin, as `Progress.make` claims.
pub fn snap() {
  // Another tab may have pinned this sheet, or moved the one beneath.
  saves.catch_up()
  pose = @snapped else return
  glide.set_off(@drawn_pose)
  make(:place(pose))
}

pub fn pick(feature: FeatureId?) { @picked = feature }

pub fn pin_to(below: FeatureId) {
  above = @picked else return
  (kind, other) = (@top_sheet.plan.features[above].kind, @sheet_beneath.plan.features[below].kind)
  pin = Pin { above, below }
  if not pin.joins_alike(@puzzle.house, @top) {
    toasts.show(mismatch(kind, other), kind: :warning)
    return
  }

  refit(:pin(pin, @top_layer.pose))
}

pub fn pull(pin: Pin) { refit(:pull(pin, @top_layer.pose)) }
pub fn read_archive() { make(:read_archive) }
pub fn start_sheet_again() { refit(:start_again) }

// This starts a sheet again if it has no pins, and can't take any that another tab has just added.
pub fn put_sheet_back() { refit(:place(as_dealt)) }

pub fn undo() {
  // Another tab may have changed this sheet's pins.
  saves.catch_up()
  if not @can_undo { return }
  step = @steps[@top].pop() else panic("there's a step to take back")
  refit(:undo(step))
}

fn refit(move: Move) {
  glide.set_off(@drawn_pose)
  @picked = none
  make(move)
}

fn make(move: Move) {
  step = saves.save_move(@puzzle.house, @top, move) else return
  @steps.get_or_insert(@top, []).push(step)
}
