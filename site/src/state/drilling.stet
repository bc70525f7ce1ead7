// Choosing a cell for the shaft, and drilling it.
import ../rules/ground { Cell, neighbor }
import ./game

pub var chosen: Cell? = none

// These are the holes that struck a wall, in the order that they were drilled.
pub live strikes = game.progress.strikes(game.puzzle.house)

pub fn choose(cell: Cell?) { @chosen = cell }

pub fn step(across: Int, down: Int) {
  @chosen = if @chosen is some(cell) { neighbor(cell, across, down) } else { 0 }
}

pub fn drill() {
  if @chosen is some(cell) { game.drill(cell) }
}
