import widgets/tabs
import ./state/game
import ./views/light_table { LightTable }
import ./views/shaft_notes { ShaftNotes }
import ./views/sheet_notes { SheetNotes }
import ./views/stages { Stages }

view Page() {
  <div class="studio dark" on.keydown.escape={game.pick(none)}>
    <header>
      <h1>"One House, " <em>"Five Centuries"</em></h1>
      <Stages/>
    </header>
    <main>
      <tabs.Panel id="stages" class="desk">
        <LightTable/>
        <aside class="notebook">
          if game.stage == :drilling { <ShaftNotes/> } else { <SheetNotes/> }
        </aside>
      </tabs.Panel>
    </main>
  </div>
}
