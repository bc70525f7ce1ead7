// The row of tabs that leads back through the centuries.
import widgets/tabs
import ../art/paths { rectangles, transform }
import ../rules/plan { Era, old_eras }
import ../state/game
import ../words { standing_of }

pub view Stages() {
  <tabs.Tabs
    id="stages"
    aria-label="Plans"
    items={old_eras}
    selected={game.top}
    on.select={game.take_up(value)}
  >
    view label(era) { <SheetTab era={era}/> }
  </tabs.Tabs>
}

view SheetTab(era: Era) {
  sheet = game.puzzle.sheet(era)
  standing = standing_of(game.layers[Int(era)].fit)

  <span id="tab-{era.year}" class="stage era-{era.name}">
    <svg class="thumbnail" viewBox="-900 -950 1800 1800" aria-hidden="true">
      <path d={rectangles(sheet.plan.walls)} transform={transform(sheet.survey)}/>
    </svg>
    <b>"{era.year}"</b>
    <small class="is-{standing.name}">{standing.label}</small>
  </span>
}
