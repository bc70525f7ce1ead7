import widgets/dialog
import widgets/tabs
import widgets/toasts
import ./state/game
import ./state/picking
import ./state/saves
import ./views/cutaway { Cutaway }
import ./views/help { Help }
import ./views/houses { HousePicker }
import ./views/light_table { LightTable }
import ./views/shaft_notes { ShaftNotes, SolvedNotes }
import ./views/sheet_notes { SheetNotes }
import ./views/stages { Stages }

// A sheet or a house is only wiped after the player has said yes. No other move loses a pin that
// wasn't pulled, replaced or taken back, as `Progress.make` claims.
claim before saves.save_move(_, _, move) {
  move is not :start_again or dialog.confirm returned true
}

claim before saves.erase(_) { dialog.confirm returned true }

view Page() {
  <div class="studio dark" on.keydown.escape={picking.pick(none)}>
    <header>
      <h1>"One House, " <em>"Five Centuries"</em></h1>
      <Stages/>
      <div class="tools"><HousePicker/><Help/></div>
    </header>
    <main>
      <tabs.Panel id="stages" class="desk">
        if game.stage == :drilling and game.is_solved {
          <Cutaway house={game.puzzle.house}/>
          <aside class="notebook"><SolvedNotes/></aside>
        } else {
          <LightTable/>
          <aside class="notebook">
            if game.stage == :drilling { <ShaftNotes/> } else { <SheetNotes/> }
          </aside>
        }
      </tabs.Panel>
    </main>
    <dialog.ConfirmDialog/>
    <toasts.ToastList/>
  </div>
}
