// The steps that Undo can take back, and when they're forgotten.
import ../rules/plan { Era }
import ../rules/progress { Step }
import ./game
import ./saves

// These are each sheet's steps, oldest first. They're never saved.
var steps = Map<Era, List<Step>>()

// A step is checked against the work as it's saved, which may have pins that aren't shown.
pub live is_possible = saves.progress_at(saves.number) is some(saved)
  and @steps.get(game.top_era)?.last() is some(step)
  and step.can_be_undone(saved.on(game.top_era))

pub fn remember(step: Step) { @steps.get_or_insert(game.top_era, []).push(step) }

// Gives up the top sheet's last step, if it can still be taken back.
pub fn take_last_step() -> Step? {
  // Another tab may have changed this sheet's pins.
  saves.catch_up()
  if @is_possible { @steps[game.top_era].pop() } else { none }
}

task forget_other_houses_steps {
  restart on saves.number

  @steps.clear()
}

// Playing the house again erases its work, whether that's done in this tab or another.
task forget_erased_steps {
  run while saves.progress_at(saves.number) is none

  @steps.clear()
}
