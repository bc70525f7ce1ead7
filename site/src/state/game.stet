// The house that's open, the work on it, and the stage that the player is at.
import ../builder/builder
import ../rules/plan { Era, old_eras }
import ../rules/stack
import ./glide
import ./picking
import ./saves

pub live puzzle = builder.build(saves.number)
pub live progress = saves.progress.vetted(@puzzle.house)
pub live layers = stack.lay(@puzzle, @progress)
pub live unsettled = old_eras.filter(era => not @layers[Int(era)].fit.is_settled())
pub live is_solved = @progress.is_solved

pub type Stage = pinning(Era) | drilling

pub const stages: List<Stage> = old_eras.map(era => Stage.pinning(era)) + [Stage.drilling]

pub var stage = Stage.pinning(:edwardian)

// Sheets that are older than this are still in the drawer.
pub live top_era = if @stage is :pinning(era) { era } else { Era.jacobean }

pub fn go_to(next: Stage) {
  glide.finish()
  picking.pick(none)
  @stage = next
}

pub live next_stage = if @unsettled.first() is some(era) {
  Stage.pinning(era)
} else {
  Stage.drilling
}

// A house opens where its work was left.
task resume {
  restart on saves.number

  go_to(if @is_solved { :drilling } else { @next_stage })
}
