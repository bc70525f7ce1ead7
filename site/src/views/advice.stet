// The notebook's advice about the top sheet, and the button that goes with it.
import ../rules/advice { Situation, advise }
import ../state/game
import ../state/moves
import ../state/picking
import ../state/sheets
import ../state/walls
import ../words { advice_text }

live advice = advise(walls.overlay, Situation {
  layer: sheets.top_layer,
  agreement: walls.agreement,
  is_close: walls.is_close,
  picked: picking.picked,
})

pub view SheetAdvice() {
  <div class="advice">
    <p role="status">{advice_text(@advice, walls.overlay)}</p>
    match @advice {
      :finish_pin(_) | :no_such_feature(_) => {
        <button on.click={picking.pick(none)}>"Cancel"</button>
      }
      :close => <button class="primary" on.click={snap()}>"Snap to the walls"</button>
      :go_on => {
        <button class="primary" on.click={go_on()}>
          match game.next_stage {
            :pinning(era) => "Take up the {era.year} plan"
            :drilling => "Place the shaft"
          }
        </button>
      }
      else => {}
    }
  </div>
}

// The button goes, so the keyboard is taken to the table.
fn snap() {
  moves.snap()
  Window.focus("table")
}

fn go_on() {
  game.go_to(game.next_stage)
  Window.focus("table")
}
