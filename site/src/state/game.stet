// What's on the table.
import ../builder/builder
import ../rules/agreement { agreeing_stretches, percent_agreeing }
import ../rules/handling { freedom_with }
import ../rules/overlay { Overlay }
import ../rules/plan { Era, old_eras }
import ../rules/snapping { snapped_pose }
import ../rules/stack
import ./glide
import ./picking
import ./saves

pub live puzzle = builder.build(saves.number)
pub live progress = saves.progress.vetted(@puzzle.house)
pub live layers = stack.lay(@puzzle, @progress)
pub live unsettled = old_eras.filter(era => not @layers[Int(era)].fit.is_settled())
pub live is_solved = @progress.is_solved

pub type Stage = pinning(Era) | drilling

pub const stages: List<Stage> = old_eras.map(era => Stage.pinning(era)) + [Stage.drilling]

pub var stage = Stage.pinning(:edwardian)

// This is the era of the top sheet. Older sheets are still in the drawer.
pub live top = if @stage is :pinning(era) { era } else { Era.jacobean }

pub live top_sheet = @puzzle.sheet(@top)
pub live top_layer = @layers[Int(@top)]
pub live pins = @top_layer.pins
pub live work = @progress.on(@top)
pub live freedom = freedom_with(@work.pins)
pub live drawn_pose = glide.toward(@top_layer.pose)

// These are where the sheets on the table are drawn, from the bottom up.
pub live poses = @layers[..Int(@top)].map(layer => layer.pose) + [@drawn_pose]
pub live lit = stack.lit_cells(@puzzle.sheets[..@poses.size], @poses)

pub live sheet_beneath = @puzzle.sheet(@top.later())

pub live overlay = Overlay(@puzzle, @top)
pub live survivors = @overlay.survivors

// Like the errors, this is for the sheet at rest, so that a glide can't misjudge its pins.
pub live agreement = percent_agreeing(@survivors, @top_layer.ground_to_beneath)

live pose_beneath = @layers[Int(@top.later())].pose
live table_to_beneath = @sheet_beneath.ground_to_table(@pose_beneath).inverse()

pub live lit_walls =
  agreeing_stretches(@survivors, @table_to_beneath.after(@top_sheet.ground_to_table(@drawn_pose)))

pub live snapped = snapped_pose(@overlay, @top_layer, @pose_beneath)

pub live is_close = @snapped is not none

// The pins that are shown join like to like, wherever they came from.
tested claim every pin in @work.pins.all {
  @top_sheet.plan.features[pin.above].kind == @sheet_beneath.plan.features[pin.below].kind
}

// These are where the two sheets' features are on the table.
pub live marks_above = @top_sheet.marks.map(mark => @drawn_pose.apply(mark))
pub live marks_below = @sheet_beneath.marks.map(mark => @pose_beneath.apply(mark))

pub fn go_to(next: Stage) {
  glide.finish()
  picking.pick(none)
  @stage = next
}

pub live next_stage = if @unsettled.first() is some(era) {
  Stage.pinning(era)
} else {
  Stage.drilling
}

// A house opens where its work was left.
task resume {
  restart on saves.number

  go_to(if @is_solved { :drilling } else { @next_stage })
}
