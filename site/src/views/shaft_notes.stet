// The notebook's pages for choosing where the shaft goes, and for when it's sunk.
import ../builder/builder { house_count }
import ../rules/ground { cell_count, cell_name }
import ../rules/plan { Era }
import ../rules/pose { Pose }
import ../rules/stack { lit_cells }
import ../state/drilling
import ../state/game
import ../state/saves
import ../state/sheets
import ../state/starting_again
import ../words { drilling_advice, glowing_cells, house_name, verdict }

pub view ShaftNotes() {
  <hgroup>
    <h2>"Sink the shaft"</h2>
    <p>"Just one cell has never had a wall in it"</p>
  </hgroup>
  <div class="advice" role="status">
    <p>{drilling_advice(game.unsettled)}</p>
    if drilling.chosen is some(cell) {
      <button
        class="primary"
        disabled={game.progress.drilled.has(cell)}
        on.click={drilling.drill()}
      >
        "Drill at {cell_name(cell)}"
      </button>
    }
  </div>
  <p class="sr-only">{glowing_cells(sheets.lit)}</p>
  <div role="log">
    for strike in drilling.strikes {
      <p class="strike era-{strike.era.name}">
        "At {cell_name(strike.cell)} the drill struck a wall of {strike.era.year}."
      </p>
    }
  </div>
  <Narrowing poses={sheets.poses}/>
}

pub view SolvedNotes() {
  next = saves.number % house_count + 1
  hints = game.progress.sheets.count(work => work.has_read_archive)

  <hgroup>
    <h2>"Going down"</h2>
    <p>"The shaft at {cell_name(game.puzzle.house.shaft)} misses every wall"</p>
  </hgroup>
  <div class="advice">
    <p role="status">{verdict(drilling.strikes.size, hints)}</p>
    <a class="button primary" href="?house={next}" id="next-house">"On to {house_name(next)}"</a>
  </div>
  <Narrowing poses={game.puzzle.sheets.map(sheet => sheet.true_pose())}/>
  <button class="small" on.click={await starting_again.ask_about_house()}>
    "Play this house again"
  </button>
}

view Narrowing(poses: List<Pose>) {
  <section>
    <h3>"Cells left clear as each plan is added"</h3>
    for i, era in Era.all[..poses.size] key i {
      left = lit_cells(game.puzzle.sheets[..i + 1], poses).size
      <div class="step era-{era.name}">
        <b>"{era.year}"</b>
        <span class="bar" style.width="{F64(left) * 100.0 / F64(cell_count)}%"></span>
        <span class="left">"{left}"</span>
      </div>
    }
  </section>
}
