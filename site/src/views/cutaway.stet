// The finished job: the five centuries drawn apart as floors, with the shaft running through them.
import ../art/paths { polygon, rectangles, xy }
import ../rules/ground { Cell, cell_name, grid, square }
import ../rules/house { House }
import ../rules/plan { Era, Plan }
import ../rules/pose { Point, point }
import ../rules/rect { Spot }

// The ground is seen from above and to one side, so a step across it or down it looks like these.
const across = point(0.92, 0.1)
const down = point(-0.46, 0.23)

// The car's ride in cutaway.css is measured in these.
const story_height = 410.0

const wall_height = 28
const shaft_inset = 14

fn project(spot: Spot) -> Point { across * F64(spot.x) + down * F64(spot.y) }

pub view Cutaway(house: House) {
  <svg
    class="cutaway"
    viewBox="-1120 -380 3060 2620"
    role="img"
    aria-label="An elevator at {cell_name(house.shaft)} runs past the walls of five centuries"
  >
    for depth, era in reverse Era.all key depth {
      <g class="story era-{era.name}" style.translate="0 {F64(depth) * story_height}px">
        <Floor plan={house.plan(era)} era={era} shaft={house.shaft}/>
        <g class="shaft">
          <Box
            cell={house.shaft}
            inset={shaft_inset}
            height={if depth == 0 { 260.0 } else { story_height }}
          />
        </g>
      </g>
    }
    <g class="car"><Box cell={house.shaft} inset={shaft_inset + 16} height={170.0}/></g>
  </svg>
}

view Floor(plan: Plan, era: Era, shaft: Cell) {
  slab = grid.grown(130)
  walls = rectangles(plan.walls)

  <path class="edge" d={rectangles([slab])} transform={raised(-16)}/>
  <path class="slab" d={rectangles([slab])} transform={raised(0)}/>
  <path class="hole" d={rectangles([square(shaft).grown(-shaft_inset)])} transform={raised(0)}/>

  // Walls get their height by being laid a course at a time.
  for height in 0..wall_height by 2 {
    <path class="course" d={walls} transform={raised(height)}/>
  }
  <path class="coping" d={walls} transform={raised(wall_height)}/>
  <text transform="translate({xy(project(slab.corners()[3]))})" x="-60">"{era.year}"</text>
}

fn raised(height: Int) -> Text {
  "matrix({across.x} {across.y} {down.x} {down.y} 0 {-height})"
}

view Box(cell: Cell, inset: Int, height: F64) {
  base = square(cell).grown(-inset).corners().map(project)
  lid = base.map(corner => corner - point(0.0, height))

  <path class="side" d={polygon([base[1], base[2], lid[2], lid[1]])}/>
  <path class="front" d={polygon([base[2], base[3], lid[3], lid[2]])}/>
  <path class="doors" d={polygon([base[2].mix(base[3], 0.5), lid[2].mix(lid[3], 0.5)])}/>
  <path class="lid" d={polygon(lid)}/>
}
