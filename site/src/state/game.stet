// Which house is on the table, and what the player has done to it.
import ../builder/builder
import ../rules/plan { Era }
import ../rules/progress { Progress }
import ../rules/stack

pub live puzzle = builder.build(1)
pub var progress = Progress {}
pub live layers = stack.lay(@puzzle, @progress)

// This is the era of the top sheet. Older sheets are still in the drawer.
pub var top = Era.edwardian

pub fn take_up(era: Era) { @top = era }
