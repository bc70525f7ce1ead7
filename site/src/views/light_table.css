.glass {
  position: relative;
  container-type: size;
  isolation: isolate;
  overflow: clip;
  border-radius: 10px;
  background: radial-gradient(ellipse at 48% 45%, #fffdf4 25%, #efe6cd 70%, #cfc09b);
  box-shadow: inset 0 0 2.5rem #6b552f55, 0 0 0 5px #3b3025, 0 0 4rem #ffdf9c22;
  user-select: none;
}

/* This has the shape of `table_top`, and at a zoom of 1 is as large as the glass allows.
   It isn't translated, since the names in it could then never lie over the count of lit cells. */
.surface {
  position: absolute;
  --width: calc(min(100cqw, 100cqh * 3200 / 2320) * var(--zoom));
  --height: calc(var(--width) * 2320 / 3200);
  top: calc(50% - var(--height) / 2 - var(--width) * var(--pan-y));
  left: calc(50% - var(--width) / 2 - var(--width) * var(--pan-x));
  width: var(--width);
  transition: top .6s, left .6s, width .6s;
}

svg { display: block; width: 100%; overflow: visible; outline: none; isolation: isolate }
.glass:has(svg:focus-visible) { outline: 2px solid var(--gold); outline-offset: 5px }

/* A finger scrolls the page unless there's a sheet that it could move. */
.movable { cursor: grab; touch-action: none }
.movable:active { cursor: grabbing }

.grip { cursor: alias }
.grip circle { fill: var(--ink) }
.grip path { fill: none; stroke: white; stroke-width: 6; stroke-linecap: round }

.sheet { animation: arrive .4s }
.beneath { --detail-strength: .6; --wall-strength: .85 }
.deep { --detail-strength: 0; --symbol-strength: 0; --wall-strength: .5 }
.top { --paper-strength: .42 }

/* While a pin waits for its other half, the top sheet fades to show the one beneath. */
.picking .top {
  --paper-strength: .08;
  --wall-strength: .2;
  --detail-strength: .15;
  --symbol-strength: .2;
  --hatching-strength: .2;
}

/* For drilling, every century's walls show equally. */
.drilling {
  top: calc(50% - var(--height) * .48);
  left: calc(50% - var(--width) * .465);
  cursor: crosshair;
}

.drilling .sheet {
  mix-blend-mode: multiply;
  --paper-strength: .14;
  --wall-strength: .5;
  --edge-strength: .12;
  --detail-strength: 0;
  --symbol-strength: 0;
}

.thread { stroke: #cc2222; stroke-width: 7; stroke-linecap: round; stroke-dasharray: 18 16 }
.spring { fill: none; stroke: var(--strain); stroke-width: 8; stroke-linejoin: round }

/* It isn't positioned, so that its two lines are measured from the corner of the glass. */
.readouts {
  display: flex;
  flex-wrap: wrap;
  gap: 2px;
  justify-content: space-between;
  padding: .6rem;
  pointer-events: none;
}

.light-count, .agreement {
  position: relative;
  margin: 0;
  padding: .2em .8em;
  border-radius: 1em;
  background: #241d14e0;
  color: #ffe2a1;
  font-size: clamp(.68rem, 2cqmin, .85rem);
}

.agreement { color: #b8f1fb; font-variant-numeric: tabular-nums }

.light-count::before { content: "■ " / ""; color: #ffb914 }

@keyframes arrive { from { opacity: 0 } }
