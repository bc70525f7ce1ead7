// The light table, with the sheets stacked on it.
import browser
import ../art/paths { spring, transform, xy }
import ../rules/plan { Era }
import ../rules/stack { table_top }
import ../state/camera
import ../state/game
import ../state/hand
import ../state/names
import ../state/picking
import ../state/sheets
import ../state/thread
import ../state/walls
import ./drawing { Drawing }
import ./grid { DrillMarks, Grid }
import ./hatching { Hatching }
import ./markers { Markers }

// For drilling, the view closes in on the grid.
const drilling_zoom = 1.42

pub view LightTable() {
  is_drilling = game.stage == :drilling
  can_move = not is_drilling and sheets.freedom != :fixed

  <div id="glass" class="glass" on.mount={names.measure(:glass, element)}>
    <div
      class="surface"
      style.--zoom={if is_drilling { drilling_zoom } else { camera.zoom }}
      style.--pan-x={camera.pan.x}
      style.--pan-y={camera.pan.y}
      class.drilling={is_drilling}
      class.picking={picking.picked is not none}
    >
      <svg
        id="table"
        viewBox="{xy(table_top.low)} {xy(table_top.size())}"
        class.movable={can_move}
        role="application"
        aria-label="Light table, which takes the arrow keys"
        tabindex="0"
        on.pointerdown={hand.press(event)}
        on.pointermove={hand.move(event)}
        on.pointerup={hand.lift(event)}
        on.pointercancel={hand.cancel(event)}
        on.keydown={hand.press_key(event)}
      >
        <Backdrop/>
        for sheet in game.puzzle.sheets key sheet.era {
          if Int(sheet.era) > Int(game.top_era) { continue }
          <g
            class="sheet era-{sheet.era.name} {depth_of(sheet.era, game.top_era)}"
            transform={transform(sheets.poses[Int(sheet.era)])}
          >
            <Drawing sheet={sheet}/>
            if not is_drilling and Int(sheet.era) >= Int(game.top_era.later()) {
              <Hatching sheet={sheet} pose={sheets.poses[Int(sheet.era)]}/>
            }
          </g>
        }
        <Grid/>
        if can_move { <Grips/> }
        if is_drilling { <DrillMarks/> } else { <Springs/> }
        if picking.picked is some(ring) and thread.free_end is some(end) {
          <path class="thread" d="M{xy(sheets.marks_above[ring])}L{xy(end)}"/>
        }
      </svg>
      if not is_drilling { <Markers/> }
    </div>
    <div class="readouts">
      <p class="light-count" on.mount={names.measure(:light_count, element)}>
        "Light gets through {sheets.lit.size.with_noun("cell", "cells")}"
      </p>
      if not is_drilling {
        // The key has it measured again when it may have moved, which needn't change its size.
        <p
          key={(names.glass, sheets.lit.size)}
          class="agreement"
          on.mount={names.measure(:agreement, element)}
        >
          "Walls agree: {walls.agreement}%"
        </p>
      }
    </div>
  </div>
}

// This catches the pointer wherever the glass is larger than the drawing.
view Backdrop() {
  seen = if game.stage == :drilling { table_top } else { camera.seen }
  side = seen.size().x * 6.0
  corner = seen.middle() - side / 2.0

  <rect x={corner.x} y={corner.y} width={side} height={side} fill="transparent"/>
}

// Each pin's two features are joined by a spring, which is as long as the pin's error.
view Springs() {
  for fitted in sheets.pins key fitted.pin.above {
    <path
      class="spring {fitted.strain().name}"
      d={spring(sheets.marks_above[fitted.pin.above], sheets.marks_below[fitted.pin.below])}
    />
  }
}

view Grips() {
  for i, corner in sheets.top.corners() key i {
    <g
      class="grip era-{game.top_era.name}"
      transform="translate({xy(sheets.top_layer.pose.apply(corner))})"
    >
      <circle r="36"/>
      <path d="M17 6A18 18 0 1 1 14-11M17-22V-9H4"/>
    </g>
  }
}

fn depth_of(era: Era, top: Era) -> Literal {
  if era == top { "top" } else if era == top.later() { "beneath" } else { "deep" }
}
