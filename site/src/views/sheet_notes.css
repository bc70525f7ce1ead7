.dials { display: grid; grid-template-columns: auto minmax(0, 1fr) 2.8rem; gap: .4rem .75rem; align-items: center }
.dials input { width: 100% }
.reading { text-align: end; font-variant-numeric: tabular-nums }
