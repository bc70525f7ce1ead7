// The row of tabs that leads back through the centuries.
import widgets/tabs
import ../art/paths { rectangles, transform }
import ../rules/fit { standing_of }
import ../rules/plan { Era }
import ../state/game
import ../words { standing_text }

pub view Stages() {
  <tabs.Tabs
    id="stages"
    aria-label="Plans"
    items={game.stages}
    selected={game.stage}
    on.select={game.go_to(value)}
  >
    view label(stage) {
      match stage {
        :pinning(era) => <SheetTab era={era}/>
        :drilling => <ShaftTab/>
      }
    }
  </tabs.Tabs>
}

view ShaftTab() {
  <span id="tab-shaft" class="stage shaft">
    <svg class="thumbnail" viewBox="0 0 40 40" aria-hidden="true">
      <path d="M20 8l8 10H12zM20 32l8-10H12z"/>
    </svg>
    <b>"Shaft"</b>
    <small class.is-settled={game.is_solved}>
      if game.is_solved { "Sunk" } else { "Not sunk" }
    </small>
  </span>
}

view SheetTab(era: Era) {
  sheet = game.puzzle.sheet(era)
  standing = standing_of(game.layers[Int(era)].fit)

  <span id="tab-{era.year}" class="stage era-{era.name}">
    <svg class="thumbnail" viewBox="-900 -950 1800 1800" aria-hidden="true">
      <path d={rectangles(sheet.plan.walls)} transform={transform(sheet.survey)}/>
    </svg>
    <b>"{era.year}"</b>
    <small class="is-{standing.name}">{standing_text(standing)}</small>
  </span>
}
