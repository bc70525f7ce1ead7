// The notebook's page for choosing where the shaft goes.
import ../rules/ground { cell_name }
import ../state/drilling
import ../state/game
import ../words { drilling_advice }

pub view ShaftNotes() {
  <hgroup>
    <h2>"Sink the shaft"</h2>
    <p>"Just one cell has never had a wall in it"</p>
  </hgroup>
  <div class="advice">
    <p>{drilling_advice(game.unsettled)}</p>
    <div class="stack" role="status">
      if drilling.chosen is some(cell) {
        <button
          class="primary"
          disabled={game.progress.drilled.has(cell)}
          on.click={drilling.drill()}
        >
          "Drill at {cell_name(cell)}"
        </button>
      }
    </div>
  </div>
  <div class="stack" role="log">
    for strike in drilling.strikes {
      <p class="strike era-{strike.era.name}">
        "At {cell_name(strike.cell)} the drill struck a wall of {strike.era.year}."
      </p>
    }
  </div>
  if game.is_solved { <p>"The shaft is sunk."</p> }
}
