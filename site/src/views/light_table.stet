// The light table, with the sheets stacked on it.
import ../art/paths { transform, xy }
import ../rules/plan { Era }
import ../rules/stack { table_top }
import ../state/game
import ./drawing { Drawing }

pub view LightTable() {
  <div class="glass">
    <div class="surface">
      <svg
        id="table"
        viewBox="{xy(table_top.low)} {xy(table_top.high - table_top.low)}"
        role="img"
        aria-label="The light table"
      >
        for sheet in game.puzzle.sheets key sheet.era {
          if Int(sheet.era) > Int(game.top) { continue }
          <g
            class="sheet era-{sheet.era.name} {depth_of(sheet.era, game.top)}"
            transform={transform(game.layers[Int(sheet.era)].pose)}
          >
            <Drawing sheet={sheet}/>
          </g>
        }
      </svg>
    </div>
  </div>
}

fn depth_of(era: Era, top: Era) -> Literal {
  if era == top { "top" } else if era == top.later() { "beneath" } else { "deep" }
}
