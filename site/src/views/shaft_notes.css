.strike { color: var(--tint) }
.strike::before { content: "✕ " / ""; color: #ff9a8f }

.step { display: flex; gap: .6rem; align-items: center; margin-top: .4rem; color: var(--tint) }
.step b { font: 600 1.05rem var(--font-heading) }
.bar { height: .7rem; border-radius: 2px; background: var(--tint) }
