// Today's grid of cells, which glow wherever no wall on the table crosses them.
import ../art/paths { rectangles }
import ../rules/ground { cell_count, cell_name, cell_size, column_name, columns, rows, square }
import ../state/drilling
import ../state/sheets

const all_squares = rectangles(List.filled_by(cell_count, cell => square(cell)))

pub view Grid() {
  <path class="lines" d={all_squares}/>
  for column in 0..columns {
    <text x={column * cell_size + cell_size / 2} y="-122">{column_name(column)}</text>
  }
  for row in 0..rows {
    <text x="-122" y={row * cell_size + cell_size / 2}>"{row + 1}"</text>
  }

  // The light seems to gather as there are fewer places for it to get through.
  <g class="light" fill-opacity={0.13 + 0.8 / F64(max(sheets.lit.size, 1))}>
    for cell in sheets.lit {
      <path class="lit" data-cell={cell_name(cell)} d={rectangles([square(cell).grown(-9)])}/>
    }
  </g>
}

pub view DrillMarks() {
  for strike in drilling.strikes {
    middle = square(strike.cell).middle()
    <g class="hole" transform="translate({middle.x} {middle.y})">
      <circle r="46"/>
      <path d="M-18-18 18 18M18-18-18 18"/>
    </g>
  }
  if drilling.chosen is some(cell) { <path class="chosen" d={rectangles([square(cell)])}/> }
}
