// Choosing a cell for the shaft, and drilling it.
import ../rules/ground { Cell, neighbor }
import ./game
import ./saves

pub var chosen: Cell? = none

// These are the holes that struck a wall, in the order that they were drilled.
pub live strikes = game.progress.strikes(game.puzzle.house)

task forget_choice {
  restart on saves.number, game.stage

  @chosen = none
}

pub fn choose(cell: Cell?) { @chosen = cell }

pub fn step(across: Int, down: Int) {
  @chosen = if @chosen is some(cell) { neighbor(cell, across, down) } else { 0 }
}

pub fn drill() {
  cell = @chosen else return
  saves.save_hole(game.puzzle.house, cell)
  if game.is_solved { Window.focus("next-house") }
}
