// All that a player has done at one house. This is what's saved.
import json { Json }
import ./ground { Cell }
import ./house { House }
import ./pins { Pin, Pins }
import ./plan { Era, era_count }
import ./pose { Pose, point }

// A sheet arrives upright, and to one side so that the plan beneath can be seen.
pub const as_dealt = Pose { shift: point(1560.0, 700.0) }

// `resting` is where the hand left the sheet, before the pins have their say.
pub data SheetWork { pins: Pins = Pins(), resting: Pose = as_dealt, has_read_archive: Bool = false }
pub SheetWork is Json

pub data Progress {
  sheets: List<SheetWork> = List.filled(era_count, SheetWork {}),
  drilled: Set<Cell> = Set(),
  is_solved: Bool = false,  // This is kept so that listing the houses needn't build them.
} where sheets.size == era_count

pub Progress is Json

pub fn Progress.on(self, era: Era) -> edit SheetWork { @sheets[Int(era)] }

// Saved work may have been written by hand or by another version, and only the house can tell
// whether its pins join like to like.
pub fn Progress.vetted(self, house: House) -> Progress {
  claim every era: Era {
    every pin in result.on(era).pins.all { pin.joins_alike(house, era) }
  }

  // Nothing else is lost.
  claim every era: Era {
    result.on(era).pins.all == @on(era).pins.all.filter(pin => pin.joins_alike(house, era))
      and identical(result.on(era), SheetWork { ..@on(era), pins: result.on(era).pins })
  }

  claim identical(result, Progress { ..self, sheets: result.sheets })

  var sound = self
  for era in Era.all { sound.on(era).pins.pull_unlike(house, era) }
  sound
}

// Once a house is solved, nothing changes the holes and hints that it was solved with.
spec fn keeps_the_score(earlier: Progress, later: Progress) -> Bool {
  later.is_solved and identical(later.drilled, earlier.drilled) and every era: Era {
    later.on(era).has_read_archive == earlier.on(era).has_read_archive
  }
}

// What a player can do to a sheet. Each pose is where the sheet is to rest, if its pins allow.
pub type Move = place(Pose) | pin(Pin, Pose) | pull(Pin, Pose) | start_again | read_archive

pub fn Progress.make(edit self, house: House, era: Era, move: Move) {
  // A pin is lost only if it's pulled, a new one takes its place, or its sheet is started again.
  claim every kept in (old self).on(era).pins.all {
    @on(era).pins.all.has(kept) or match move {
      :pin(pin, _) => pin.above == kept.above or pin.below == kept.below
      :pull(pin, _) => pin == kept
      :start_again => true
      :place(_) | :read_archive => false
    }
  }

  // The pins do what was asked.
  claim match move {
    :pin(pin, _) => not pin.joins_alike(house, era) or @on(era).pins.all.last() == pin
    :pull(pin, _) => not @on(era).pins.all.has(pin)
    :start_again => @on(era).pins.all.is_empty()
    :place(_) | :read_archive => identical(@on(era).pins, (old self).on(era).pins)
  }

  claim every other: Era { other == era or identical(@on(other), (old self).on(other)) }
  claim identical(self, Progress { ..old self, sheets: @sheets })
  claim if old @is_solved { keeps_the_score(old self, self) }

  is_in_play = not @is_solved
  edit work = @on(era)
  match move {
    :place(pose) => work.resting = pose
    :pin(pin, pose) => if work.pins.add(pin, house, era) { work.resting = pose }
    :pull(pin, pose) => {
      work.pins.pull(pin)
      work.resting = pose
    }
    :start_again => work = SheetWork { has_read_archive: work.has_read_archive }
    :read_archive => if is_in_play { work.has_read_archive = true }
  }
}

pub fn Progress.drill(edit self, house: House, cell: Cell) {
  // Only a hole in the shaft's cell solves a house.
  claim @is_solved == (old @is_solved or cell == house.shaft)
  claim every other: Cell {
    @drilled.has(other) == ((old @drilled).has(other) or (other == cell and not old @is_solved))
  }

  claim identical(@sheets, old @sheets)
  claim if old @is_solved { keeps_the_score(old self, self) }

  if @is_solved { return }
  @drilled.add(cell)
  if house.drill(cell) is none { @is_solved = true }
}

pub data Strike { key cell: Cell, era: Era }

pub fn Progress.strikes(self, house: House) -> List<Strike> {
  // Every wrong hole is listed, and each with the year that the drill gave.
  claim every cell in @drilled {
    cell == house.shaft or any strike in result { strike.cell == cell }
  }

  claim every strike in result {
    @drilled.has(strike.cell) and house.drill(strike.cell) == strike.era
  }

  // No hole is counted twice.
  claim every i in 0..result.size {
    every j in 0..i { result[i].cell != result[j].cell }
  }

  var found = List<Strike>()
  for cell in @drilled {
    invariant every strike in found { not _rest.has(strike.cell) }

    if house.drill(cell) is some(era) { found.push(Strike { cell, era }) }
  }

  found
}
