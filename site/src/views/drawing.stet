// One surveyor's sheet, in the paper's own coordinates.
import ../art/lettering { room_labels, surveyor_of }
import ../art/paths { doors, rectangles, slits, swings, transform, windows, xy }
import ../art/symbols { symbol }
import ../rules/pose { Pose, point }
import ../rules/sheet { Sheet }

pub view Drawing(sheet: Sheet) {
  (width, height) = (sheet.size.x, sheet.size.y)

  <rect class="paper" x={-width / 2.0} y={-height / 2.0} width={width} height={height} rx="6"/>
  <g transform={transform(sheet.survey)}><Walls sheet={sheet}/></g>
  <g class="lettering">
    <rect
      class="rule"
      x={24.0 - width / 2.0}
      y={24.0 - height / 2.0}
      width={width - 48.0}
      height={height - 48.0}
    />
    <TitleStrip sheet={sheet}/>
    for label in room_labels(sheet) {
      <text class="room" transform={transform(label.pose)}>{label.words}</text>
    }
  </g>
  <g class="symbols">
    for id, mark in sheet.marks key id {
      <path
        d={symbol(sheet.plan.features[id].kind)}
        transform={transform(Pose { ..sheet.survey, shift: mark })}
      />
    }
  </g>
}

// These are in the ground's coordinates.
pub view Walls(sheet: Sheet) {
  <path class="walls" d={rectangles(sheet.plan.walls)}/>
  <path
    class="slits"
    d={slits(doors(sheet.plan) + windows(sheet.plan))}
    stroke-width={sheet.era.wall_thickness / 2}
  />
  <path class="swings" d={swings(doors(sheet.plan))}/>
}

view TitleStrip(sheet: Sheet) {
  surveyor = surveyor_of(sheet.era)
  bar = surveyor.measure_cm * sheet.survey.scale
  (edge, baseline) = (sheet.size.x / 2.0 - 64.0, sheet.size.y / 2.0 - 58.0)

  <g transform="translate({xy(point(-edge, baseline))})">
    <text class="title" y="-48">"{surveyor.title}, {sheet.era.year}"</text>
    <text>{surveyor.signature}</text>
  </g>
  <g transform="translate({xy(point(edge - 100.0, baseline))})">
    <text y="-32" text-anchor="end">{surveyor.measure}</text>
    <path class="rule" d="M0 0h{-bar}v-16h{bar}z"/>
    <path d="M0 0h{-bar / 4.0}v-16H0zM{-bar / 2.0} 0h{-bar / 4.0}v-16h{bar / 4.0}z"/>
    <path d="M74-74 94 0 74-16 54 0z"/>
    <text x="74" y="-82" text-anchor="middle">"N"</text>
  </g>
}
