.brief { font: 1.05rem / 1.35 var(--font-heading) }
b { color: var(--gold) }
ol { display: grid; gap: .5rem; margin: 0 0 1rem; padding-left: 1.2rem }
li { margin: 0 }
h2:focus-visible { outline: none }
