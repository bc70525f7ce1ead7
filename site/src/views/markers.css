.anchor { position: absolute; --ring-size: clamp(1.5rem, 5cqmin, 2.9rem) }

/* It's centered by its margin and not translated, so that its name can lie over the other rings. */
.ring {
  position: absolute;
  margin: calc(var(--ring-size) / -2);
  width: var(--ring-size);
  height: var(--ring-size);
  min-height: 0;
  min-width: 0;
  padding: 0;
  overflow: visible;
  border: 2px solid var(--ink);
  border-radius: 50%;
  background: none;
  cursor: pointer;
  touch-action: none;
  transition: box-shadow .15s;
}

.ring:is(:hover, :focus-visible, [aria-pressed=true]) {
  box-shadow: 0 0 0 3px white, 0 0 0 6px var(--ink);
  outline: none;
}

.target { border-style: dashed; background: #ffffff44; animation: beckon .3s }

.ring span {
  position: absolute;
  top: 50%;
  left: 50%;
  z-index: 1;
  padding: 0 .45em;
  border-radius: 1em;
  background: var(--ink);
  color: white;
  font: 600 clamp(.52rem, 1.6cqmin, .75rem) / 1.45 var(--font-sans);
  white-space: nowrap;
  pointer-events: none;
}

/* It keeps its size, which is needed to find it a place. */
.left-out { visibility: hidden }

.head { position: absolute; translate: -50% -50%; pointer-events: none; animation: push-in .25s }

/* Its white edge keeps it and its pole from merging with another pin's head beneath. */
.flag {
  position: absolute;
  bottom: calc(var(--ring-size) / 2 + .4rem);
  left: -1px;
  display: flex;
  gap: .25em;
  align-items: center;
  padding: .1em .5em;
  border-radius: 0 4px 4px 0;
  background: var(--strain);
  color: white;
  font: 700 .75rem / 1.4 var(--font-sans);
  white-space: nowrap;
  filter: drop-shadow(1px 1px white) drop-shadow(-1px -1px white);
  pointer-events: none;
}

.flag::before {
  content: "";
  position: absolute;
  top: 100%;
  left: 0;
  width: 2px;
  height: calc(var(--ring-size) / 2 - .2rem);
  background: inherit;
}

.flag.leftward { left: auto; right: -1px; border-radius: 4px 0 0 4px }
.flag.leftward::before { left: auto; right: 0 }

/* It hangs low enough to clear a ring's label. */
.flag.hanging { bottom: auto; top: calc(var(--ring-size) / 2 + 1.4rem) }
.flag.hanging::before { top: auto; bottom: 100%; height: calc(var(--ring-size) / 2 + .8rem) }

@keyframes beckon { from { opacity: 0 } }
@keyframes push-in { from { scale: 2.4; opacity: 0 } }
