// An old sheet and the one directly beneath it, wherever the two may lie.
import ./plan { Era }
import ./pose { Segment }
import ./sheet { Puzzle, Sheet }
import ./survival { surviving_walls }

// The surviving walls are on the ground, so they're the same for both sheets.
pub data Overlay { top: Sheet, beneath: Sheet, survivors: List<Segment> }

pub fn Overlay.new(puzzle: Puzzle, era: Era) -> Overlay {
  (top, beneath) = (puzzle.sheet(era), puzzle.sheet(era.later()))
  survivors = surviving_walls(top.plan, beneath.plan).map(line => line.diagonal())
  Overlay { top, beneath, survivors }
}
