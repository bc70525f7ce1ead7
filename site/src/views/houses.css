.houses { width: min(56rem, 100vw - 1.5rem); max-width: none }
nav { display: grid; grid-template-columns: repeat(auto-fill, minmax(9.4rem, 1fr)); gap: .3rem }

a {
  display: flex;
  gap: .3rem;
  justify-content: space-between;
  align-items: baseline;
  padding: .4rem .6rem;
  border: 1px solid #ffffff14;
  border-radius: 6px;
  color: inherit;
  font-family: var(--font-heading);
  text-decoration: none;
}

a:hover { background: #ffffff0d }
a[aria-current] { border-color: var(--gold) }
.sunk { color: #8fdcae }
