.cutaway {
  width: 100%;
  height: 100%;
  border-radius: 10px;
  background: radial-gradient(ellipse, #3d3224, #1a150f 75%);
}

.story { animation: draw-apart 1.6s cubic-bezier(.3, 0, .1, 1) }
.edge { fill: color-mix(in srgb, var(--paper) 55%, black) }
.slab { fill: var(--paper) }
.course { fill: var(--ink) }
.coping { fill: color-mix(in srgb, var(--tint) 75%, var(--ink)) }
text { fill: var(--tint); font: 600 96px var(--font-heading); text-anchor: end }

.shaft {
  fill: #ffc53d55;
  stroke: #e09a00;
  stroke-width: 5;
  stroke-linejoin: round;
  animation: appear .8s 1.2s backwards;
}

.hole { fill: #2a1e08 }
.shaft .doors { stroke: none }

.car {
  fill: #ffc53d;
  stroke: #6b4700;
  stroke-width: 5;
  stroke-linejoin: round;
  animation: appear .8s 1.4s backwards, ride 14s 2s ease-in-out infinite;
}

.car .side { fill: #d99a12 }
.car .lid { fill: #ffe9a8 }

@keyframes draw-apart { from { translate: 0 820px } }
@keyframes appear { from { opacity: 0 } }

@keyframes ride {
  0%, 5% { translate: 0 0 }
  16%, 22% { translate: 0 410px }
  33%, 39% { translate: 0 820px }
  50%, 56% { translate: 0 1230px }
  67%, 76% { translate: 0 1640px }
}
