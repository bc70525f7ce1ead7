import widgets/tabs
import ./rules/plan { old_eras }
import ./state/game
import ./views/light_table { LightTable }
import ./views/sheet_notes { SheetNotes }

view Page() {
  <div class="studio dark" on.keydown.escape={game.pick(none)}>
    <header><h1>"One House, " <em>"Five Centuries"</em></h1></header>
    <main>
      <tabs.Tabs
        id="stages"
        aria-label="Plans"
        items={old_eras}
        selected={game.top}
        on.select={game.take_up(value)}
      >
        view label(era) { "{era.year}" }
      </tabs.Tabs>
      <tabs.Panel id="stages" class="desk">
        <LightTable/>
        <aside class="notebook"><SheetNotes/></aside>
      </tabs.Panel>
    </main>
  </div>
}
