// The light table, with the sheets stacked on it.
import ../art/paths { transform, xy }
import ../rules/plan { Era }
import ../rules/stack { table_top }
import ../state/game
import ../state/hand
import ./drawing { Drawing }

pub view LightTable() {
  <div class="glass">
    <div class="surface">
      <svg
        id="table"
        viewBox="{xy(table_top.low)} {xy(table_top.size())}"
        class="is-{game.freedom.name}"
        role="application"
        aria-label="Light table, which takes the arrow keys"
        tabindex="0"
        on.pointerdown={hand.press(event)}
        on.pointermove={hand.move(event)}
        on.pointerup={hand.lift(event)}
        on.pointercancel={hand.cancel(event)}
        on.keydown={hand.press_key(event)}
      >
        for sheet in game.puzzle.sheets key sheet.era {
          if Int(sheet.era) > Int(game.top) { continue }
          <g
            class="sheet era-{sheet.era.name} {depth_of(sheet.era, game.top)}"
            transform={transform(game.layers[Int(sheet.era)].pose)}
          >
            <Drawing sheet={sheet}/>
          </g>
        }
        if game.freedom != :fixed { <Grips/> }
      </svg>
    </div>
  </div>
}

view Grips() {
  for i, corner in game.top_sheet.corners() key i {
    <g
      class="grip era-{game.top.name}"
      transform="translate({xy(game.top_layer.pose.apply(corner))})"
    >
      <circle r="36"/>
      <path d="M17 6A18 18 0 1 1 14-11M17-22V-9H4"/>
    </g>
  }
}

fn depth_of(era: Era, top: Era) -> Literal {
  if era == top { "top" } else if era == top.later() { "beneath" } else { "deep" }
}
