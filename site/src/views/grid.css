.lines { fill: none; stroke: #2c3138; stroke-opacity: .16; stroke-width: 2 }

text {
  fill: #4c525a;
  font: 600 40px var(--font-sans);
  text-anchor: middle;
  dominant-baseline: central;
}

.light { fill: #ffb914; pointer-events: none }

.chosen {
  fill: none;
  stroke: #cc2222;
  stroke-width: 12;
  stroke-dasharray: 100;
  stroke-dashoffset: 50;
}

.hole { fill: #cc2222; stroke: white; stroke-width: 8; stroke-linecap: round }

.lit:only-child { filter: drop-shadow(0 0 36px #ffb914) }
