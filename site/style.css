@import "stet/look";

@palette { color: #e9b44c; gray: warm }

:root {
  --font-heading: "Iowan Old Style", "Palatino Linotype", Palatino, Georgia, "Liberation Serif", serif;
  --gold: #f2bd4f;
}

/* Each century has its ink and its paper, and a lighter tint of the ink for use in the dark. */
.era-today {
  --ink: #2c3138;
  --paper: #ffffff;
  --tint: #d5dae0;
  --slant: normal;
  --hand: var(--font-sans);
}

.era-edwardian { --ink: #1a56a8; --paper: #d3e6f7; --tint: #8dbcf7; --slant: normal }
.era-regency { --ink: #17704f; --paper: #e0eed3; --tint: #7fd3a9 }
.era-georgian { --ink: #7d3189; --paper: #f3e0e6; --tint: #dba4e6 }
.era-jacobean { --ink: #96480f; --paper: #f1dcae; --tint: #f0ad72 }

.studio {
  display: grid;
  grid-template: auto minmax(0, 1fr) / minmax(0, 1fr);
  gap: 1.1rem;
  height: 100dvh;
  min-height: 34rem;
  padding: .75rem 1.5rem 1.25rem;
}

.studio > header { display: flex; gap: .6rem 2rem; align-items: center }
.studio > main { display: grid; grid-template: minmax(0, 1fr) / minmax(0, 1fr) }
.tools { display: flex; gap: .4rem }

.desk {
  display: grid;
  grid-template: minmax(0, 1fr) / minmax(0, 1fr) 20rem;
  gap: 1.5rem;
  padding: 0;
}

.notebook { display: flex; flex-direction: column; gap: 1.1rem; overflow-y: auto; padding: .25rem }
.notebook :is(h2, h3, p) { margin: 0 }

.notebook h3 {
  font: 600 .72rem var(--font-sans);
  letter-spacing: .09em;
  text-transform: uppercase;
  color: var(--muted-foreground);
}

.notebook h2 { font: 500 1.65rem / 1.15 var(--font-heading); color: var(--tint, var(--gold)) }

.advice {
  display: grid;
  gap: .7rem;
  padding: .85rem 1rem;
  border-radius: 8px;
  background: #ffe9bd14;
  font: 1.08rem / 1.35 var(--font-heading);
}

.advice :is(button, a) { font-family: var(--font-sans); font-size: .9rem }

h1 { margin: 0; font-size: 1.6rem; font-weight: 500; line-height: 1; white-space: nowrap }
dialog h2 { font: 500 1.5rem var(--font-heading) }
h1 em { display: block; color: var(--gold) }

[role=tablist] { flex: 1; gap: .4rem; margin: 0; border: 0; box-shadow: none; overflow: visible }

[role=tab] {
  flex: 1 1 0;
  min-width: 0;
  max-width: 10rem;
  height: auto;
  margin: 0;
  padding: .4rem;
  border: 1px solid #ffffff14;
  border-radius: 8px;
  box-shadow: none;
}

[role=tab]:hover { background: #ffffff0d }
[role=tab][aria-selected=true] { border-color: var(--gold); background: #ffe9bd14 }

/* A pin's color says how far out it is, on the table and in the notebook alike. */
.snug { --strain: #237a4b; --strain-tint: #8fdcae }
.doubtful { --strain: #b85c00; --strain-tint: #ffbb66 }
.strained { --strain: #cc2222; --strain-tint: #ff9a8f }

.head {
  display: grid;
  flex: none;
  place-items: center;
  width: 1.3rem;
  height: 1.3rem;
  border-radius: 50%;
  background: radial-gradient(circle at 32% 25%, #ffffff77, transparent 45%), var(--strain);
  box-shadow: 1px 2px 3px #00000077;
  color: white;
  font: 700 .72rem / 1 var(--font-sans);
}

/* On a narrow screen the notebook goes under the table, and the page scrolls. */
@media (width < 56rem) {
  .studio { height: auto; min-height: 100dvh; gap: .8rem; padding: .6rem .6rem 2rem }
  .studio > header { flex-wrap: wrap; justify-content: space-between; column-gap: .5rem }
  h1 { font-size: 1.3rem }
  [role=tablist] { order: 1; flex-basis: 100%; gap: .2rem }
  [role=tab] { max-width: none; padding-inline: 0 }
  .desk { grid-template: min(82vw, 88dvh) auto / minmax(0, 1fr); gap: .8rem }
  .notebook { overflow: visible }
  .advice { order: -1 }
}

@media (prefers-reduced-motion: reduce) {
  * { animation: none !important; transition: none !important }
}
