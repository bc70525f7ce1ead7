.dials {
  display: grid;
  grid-template-columns: auto minmax(0, 1fr) 2.8rem;
  gap: .4rem .75rem;
  align-items: center;
}

.dials input { width: 100% }
.dials small { grid-column: 1 / -1; color: var(--muted-foreground) }
.reading { text-align: end; font-variant-numeric: tabular-nums }

.archive {
  margin: 0;
  padding: .7rem 1rem;
  list-style: none;
  rotate: -1deg;
  background: #efdfb9;
  color: #4a2f10;
  font: italic 1.02rem / 1.35 var(--font-heading);
}
