.countdown { justify-items: center; text-align: center }
.countdown h1 { font-size: 2.5rem; font-variant-numeric: tabular-nums }

.pad { display: grid; grid-auto-flow: column; grid-auto-columns: minmax(0, 1fr); grid-template-rows: auto 1.5fr 1fr 1fr; gap: 0.6rem }
.pad-column { display: grid; grid-row: span 4; grid-template-rows: subgrid }
h2 { font-size: 1rem; text-align: center }

/* Quick taps, or two thumbs at once, mustn't zoom the page or select its text. */
.key {
  display: grid;
  place-content: center;
  justify-items: center;
  min-height: 5.5rem;
  border: 2px solid var(--color);
  border-radius: 0.9rem;
  background: color-mix(in srgb, var(--color) 14%, var(--card));
  touch-action: pan-y;
  user-select: none;
}

.key:active { background: color-mix(in srgb, var(--color) 45%, var(--card)) }
.key:disabled { border-color: var(--border); background: var(--muted); opacity: 1 }
.key strong { font-size: 2.25rem; line-height: 1.1; font-variant-numeric: tabular-nums }
.key > span { display: flex; gap: 0.4rem; align-items: center }
.car { --color: var(--cars) }
.truck { --color: var(--trucks) }
.bicycle { --color: var(--bicycles) }
