// Marks the walls that survived, on the top sheet and the one beneath, and lights those that agree.
import ../art/paths { line, transform }
import ../rules/pose { Pose }
import ../rules/sheet { Sheet }
import ../state/camera
import ../state/game
import ../state/walls

// The strokes are this far apart, and stick out this far from each face of a wall. That's in
// centimeters with the whole table in view, and it's the same on the screen however small the
// sheet.
const pitch = 56.0
const overhang = 44.0

// This is in the paper's coordinates, and `pose` is where the paper is drawn.
pub view Hatching(sheet: Sheet, pose: Pose) {
  unit = 1.0 / (sheet.survey.scale * pose.scale * camera.zoom)

  // The two sheets' strokes lean opposite ways, so they cross where the walls lie together.
  (id, lean): (Literal, F64) = if sheet.era == game.top_era {
    ("rising", 45.0)
  } else {
    ("falling", -45.0)
  }

  <g class="hatching" transform={transform(sheet.survey)}>
    <pattern
      id="strokes-{id}"
      width={pitch}
      height={pitch}
      patternUnits="userSpaceOnUse"
      patternTransform={transform(Pose { degrees: lean, scale: unit })}
    >
      <line x1={pitch / 2.0} x2={pitch / 2.0} y2={pitch}/>
    </pattern>
    for i, stretch in walls.overlay.survivors key i {
      <path
        class="hatched"
        d={line(stretch)}
        stroke="url(#strokes-{id})"
        stroke-width={F64(sheet.era.wall_thickness) + 2.0 * overhang * unit}
      />
    }
    if sheet.era == game.top_era {
      lit = walls.lit.map(line).join("")
      <path class="agreeing" d={lit} stroke-width={46.0 * unit}/>
      <path class="filament" d={lit} stroke-width={18.0 * unit}/>
    }
  </g>
}
