.strike { color: var(--tint) }
.strike::before { content: "✕ " / ""; color: #ff9a8f }
