// All that a player has done at one house. This is what's saved.
import json { Json }
import ./ground { Cell }
import ./house { House }
import ./pins { Pin, Pins }
import ./plan { Era, era_count }
import ./pose { Pose, point }

// A sheet arrives upright, and to one side so that the plan beneath can be seen.
pub const as_dealt = Pose { shift: point(1560.0, 700.0) }

// `resting` is where the hand left the sheet, before the pins have their say.
pub data SheetWork { pins: Pins = Pins(), resting: Pose = as_dealt, has_read_archive: Bool = false }
pub SheetWork is Json

pub data Progress {
  sheets: List<SheetWork> = List.filled(era_count, SheetWork {}),
  drilled: Set<Cell> = Set(),
  is_solved: Bool = false,  // This is kept so that listing the houses needn't build them.
} where sheets.size == era_count

pub Progress is Json

pub fn Progress.on(self, era: Era) -> edit SheetWork { @sheets[Int(era)] }

// Saved work may have been written by hand or by another version, and only the house can tell
// whether its pins join like to like.
pub fn Progress.vetted(self, house: House) -> Progress {
  claim every era: Era {
    every pin in result.on(era).pins.all { pin.joins_alike(house, era) }
  }

  // Nothing else is lost.
  claim every era: Era {
    result.on(era).pins.all == @on(era).pins.all.filter(pin => pin.joins_alike(house, era))
      and identical(result.on(era), SheetWork { ..@on(era), pins: result.on(era).pins })
  }

  claim identical(result, Progress { ..self, sheets: result.sheets })

  var sound = self
  for era in Era.all { sound.on(era).pins.pull_unlike(house, era) }
  sound
}

// Once a house is solved, nothing changes the holes and hints that it was solved with.
spec fn keeps_the_score(earlier: Progress, later: Progress) -> Bool {
  later.is_solved and identical(later.drilled, earlier.drilled) and every era: Era {
    later.on(era).has_read_archive == earlier.on(era).has_read_archive
  }
}

// What a player can do to a sheet. Each pose is where the sheet is to rest, if its pins allow.
pub type Move =
  | place(Pose)
  | pin(Pin, Pose)
  | pull(Pin, Pose)
  | start_again
  | read_archive
  | undo(Step)

// A move that can be taken back. Only `Progress.make` hands one out.
pub type Step { pins_before: Pins, resting_before: Pose, pins_after: Pins }
  // It added one pin at most, so Undo can't wipe a sheet.
  claim every pin in @pins_after.all { @pins_before.all.has(pin) or @pins_after.all.last() == pin }

// Once another tab has changed the pins, going back would lose its work.
pub fn Step.can_be_undone(self, work: SheetWork) -> Bool { work.pins.all == @pins_after.all }

// Returns the step, if the move was one.
pub fn Progress.make(edit self, house: House, era: Era, move: Move) -> ignorable Step? {
  // A pin is lost only if it's pulled, a new one takes its place, its sheet is started again, or
  // the step that made it is taken back.
  claim every kept in (old self).on(era).pins.all {
    @on(era).pins.all.has(kept) or match move {
      :pin(pin, _) => pin.above == kept.above or pin.below == kept.below
      :pull(pin, _) => pin == kept
      :start_again => true
      :undo(step) => step.pins_after.all.last() == kept and not step.pins_before.all.has(kept)
      :place(_) | :read_archive => false
    }
  }

  // The pins do what was asked.
  claim match move {
    :pin(pin, _) => not pin.joins_alike(house, era) or @on(era).pins.all.last() == pin
    :pull(pin, _) => not @on(era).pins.all.has(pin)
    :start_again => @on(era).pins.all.is_empty()
    :place(_) | :read_archive => identical(@on(era).pins, (old self).on(era).pins)
    :undo(step) => if (old self).on(era).pins.all == step.pins_after.all {
      identical(@on(era).pins, step.pins_before)
    } else {
      identical(@on(era), (old self).on(era))
    }
  }

  // A step is making a pin, pulling one, or starting a sheet again while it has pins.
  claim (result is not none) == match move {
    :pin(pin, _) => pin.joins_alike(house, era)
    :pull(pin, _) => (old self).on(era).pins.all.has(pin)
    :start_again => (old self).on(era).pins.all.size > 0
    :place(_) | :read_archive | :undo(_) => false
  }

  claim every other: Era { other == era or identical(@on(other), (old self).on(other)) }
  claim identical(self, Progress { ..old self, sheets: @sheets })
  claim if old @is_solved { keeps_the_score(old self, self) }

  is_in_play = not @is_solved
  edit work = @on(era)
  (pins_before, resting_before) = (work.pins, work.resting)
  var is_step = false
  match move {
    :place(pose) => work.resting = pose
    :pin(pin, pose) => {
      is_step = work.pins.add(pin, house, era)
      if is_step { work.resting = pose }
    }
    :pull(pin, pose) => {
      is_step = work.pins.all.has(pin)
      work.pins.pull(pin)
      work.resting = pose
    }
    :start_again => {
      is_step = not work.pins.all.is_empty()
      work = SheetWork { has_read_archive: work.has_read_archive }
    }
    :read_archive => if is_in_play { work.has_read_archive = true }
    :undo(step) => if step.can_be_undone(work) {
      work.pins = step.pins_before
      work.resting = step.resting_before
    }
  }

  if is_step { Step { pins_before, resting_before, pins_after: work.pins } } else { none }
}

// A step that's taken back at once leaves all of the work as it was, and the sheets are laid from
// nothing else.
pub proof fn undo_at_once(earlier: Progress, house: House, era: Era, move: Move) {
  claim if after_move(earlier, house, era, move) is (later, some(step)) {
    step.can_be_undone(later.on(era))
      and identical(after_move(later, house, era, :undo(step)).0, earlier)
  }
}

// The `later` work is whatever this tab or any other has made of the house since the step.
pub proof fn undo_later(earlier: Progress, later: Progress, house: House, era: Era, move: Move) {
  claim if after_move(earlier, house, era, move) is (stepped, some(step)) {
    (was, now) = (earlier.on(era), later.on(era))
    undone = after_move(later, house, era, :undo(step)).0.on(era)

    // A move by hand doesn't stop the sheet going back, and a hint isn't given back.
    goes_back = identical(undone, SheetWork { ..now, pins: was.pins, resting: was.resting })

    // No pin goes but the one that the step made.
    keeps_the_rest = every pin in now.pins.all {
      undone.pins.all.has(pin) or (move is :pin(made, _) and made == pin)
    }

    keeps_the_rest and (goes_back or now.pins.all != stepped.on(era).pins.all)
  }
}

spec fn after_move(progress: Progress, house: House, era: Era, move: Move) -> (Progress, Step?) {
  var later = progress
  step = later.make(house, era, move)
  (later, step)
}

pub fn Progress.drill(edit self, house: House, cell: Cell) {
  // Only a hole in the shaft's cell solves a house.
  claim @is_solved == (old @is_solved or cell == house.shaft)
  claim every other: Cell {
    @drilled.has(other) == ((old @drilled).has(other) or (other == cell and not old @is_solved))
  }

  claim identical(@sheets, old @sheets)
  claim if old @is_solved { keeps_the_score(old self, self) }

  if @is_solved { return }
  @drilled.add(cell)
  if house.drill(cell) is none { @is_solved = true }
}

pub data Strike { key cell: Cell, era: Era }

pub fn Progress.strikes(self, house: House) -> List<Strike> {
  // Every wrong hole is listed, and each with the year that the drill gave.
  claim every cell in @drilled {
    cell == house.shaft or any strike in result { strike.cell == cell }
  }

  claim every strike in result {
    @drilled.has(strike.cell) and house.drill(strike.cell) == strike.era
  }

  // No hole is counted twice.
  claim every i in 0..result.size {
    every j in 0..i { result[i].cell != result[j].cell }
  }

  var found = List<Strike>()
  for cell in @drilled {
    invariant every strike in found { not _rest.has(strike.cell) }

    if house.drill(cell) is some(era) { found.push(Strike { cell, era }) }
  }

  found
}
