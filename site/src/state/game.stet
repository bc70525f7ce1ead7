// Which house is on the table, and what the player has done to it.
import ../builder/builder
import ../rules/handling { freedom_with }
import ../rules/plan { Era }
import ../rules/pose { Pose }
import ../rules/progress { Progress }
import ../rules/stack

pub live puzzle = builder.build(1)
pub var progress = Progress {}
pub live layers = stack.lay(@puzzle, @progress)

// This is the era of the top sheet. Older sheets are still in the drawer.
pub var top = Era.edwardian

pub live top_sheet = @puzzle.sheet(@top)
pub live top_layer = @layers[Int(@top)]
pub live work = @progress.on(@top)
pub live freedom = freedom_with(@work.pins)

pub fn take_up(era: Era) { @top = era }

pub fn move_to(pose: Pose) {
  if @freedom != :fixed { @progress.on(@top).resting = pose }
}
