section { outline: none }
ol { margin: .4rem 0 0; padding: 0; list-style: none }

li {
  display: flex;
  gap: .65rem;
  align-items: center;
  min-height: 2.9rem;
  margin: 0;
  padding: .2rem .5rem;
  border-radius: 6px;
  line-height: 1.25;
}

li > div { flex: 1 }

.flagged { background: color-mix(in srgb, var(--strain) 24%, transparent) }
small, .error { color: var(--strain-tint) }
.error { font-weight: 600; font-variant-numeric: tabular-nums; white-space: nowrap }

.wanted { color: var(--muted-foreground); font-style: italic }

.socket {
  display: grid;
  place-items: center;
  width: 1.3rem;
  height: 1.3rem;
  border: 1px dashed;
  border-radius: 50%;
  font: .72rem / 1 var(--font-sans);
}
