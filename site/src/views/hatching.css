.hatching { fill: none; transition: opacity .35s; opacity: var(--hatching-strength, 1) }

/* The strokes are bolder on a small glass, where they would otherwise be under a pixel wide. */
line { stroke: color-mix(in srgb, var(--ink) 70%, black); stroke-width: 8 }

@container (width < 36rem) or (height < 26rem) {
  line { stroke-width: 14 }
}

/* A lit cell is a patch of amber, so a lit wall is a white line with a cold edge. */
.agreeing { stroke: #00b8d9 }
.filament { stroke: white }
