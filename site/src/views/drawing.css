/* Whatever holds a drawing sets its inks, and how strongly each part of it shows. */
.paper, .lettering, .symbols, .walls, .swings, .slits {
  transition: opacity .35s, fill-opacity .35s;
}

.paper {
  fill: var(--paper);
  fill-opacity: var(--paper-strength, .6);
  stroke: var(--ink);
  stroke-opacity: var(--edge-strength, .4);
  stroke-width: 3;
}

.walls { fill: var(--ink); fill-opacity: var(--wall-strength, .72) }
.slits { stroke: var(--paper); opacity: var(--detail-strength, 1) }
.swings, .rule { fill: none; stroke: var(--ink); stroke-width: 2.5 }
.swings, .lettering { opacity: calc(var(--detail-strength, 1) * .85) }

.lettering { fill: var(--ink); font: var(--slant, italic) 34px var(--hand, var(--font-heading)) }
.title { font-size: 54px; font-weight: 700 }
.room { font-size: 50px; text-anchor: middle; dominant-baseline: central }

.symbols {
  fill: var(--paper);
  fill-opacity: .6;
  stroke: var(--ink);
  stroke-width: 6.5;
  stroke-linecap: round;
  stroke-linejoin: round;
  opacity: var(--symbol-strength, 1);
}
