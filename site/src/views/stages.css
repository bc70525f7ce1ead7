.stage {
  display: grid;
  grid-template-columns: auto 1fr;
  column-gap: .6rem;
  align-items: center;
  width: 100%;
  text-align: start;
  line-height: 1.15;
}

b { color: var(--tint); font: 600 1.25rem / 1.1 var(--font-heading) }
small { font-size: .76rem; color: var(--muted-foreground); white-space: nowrap }
.is-settled { color: #8fdcae }
.is-settled::before { content: "✓ " / "" }
.is-strained { color: #ff9a8f }

.thumbnail {
  grid-row: span 2;
  width: 2.5rem;
  height: 2.5rem;
  border-radius: 3px;
  background: var(--paper);
  stroke: var(--ink);
  stroke-width: 30;
}

.shaft { --tint: var(--gold); --paper: var(--gold); --ink: none; fill: #241d14 }

@media (width < 76rem) {
  .thumbnail { display: none }
  .stage { grid-template-columns: 1fr; justify-items: center }
}

@media (width < 34rem) {
  b { font-size: 1.1rem }
  small { font-size: .6rem }
}
