.countdown { justify-items: center; text-align: center }
.countdown h1 { font-size: 2.5rem; font-variant-numeric: tabular-nums }

.pad { display: grid; grid-auto-flow: column; grid-auto-columns: minmax(0, 1fr); grid-template-rows: auto 1.5fr 1fr 1fr; gap: 0.6rem }
.pad-column { display: grid; grid-row: span 4; grid-template-rows: subgrid }
h2 { font-size: 1rem; text-align: center }

/* Quick taps, or two thumbs at once, mustn't zoom the page or select its text. */
.key {
  display: grid;
  place-content: center;
  justify-items: center;
  min-height: 5.5rem;
  border: 2px solid var(--color);
  border-radius: 0.9rem;
  background: color-mix(in srgb, var(--color) 14%, var(--card));
  touch-action: pan-y;
  user-select: none;
}

.key:active { background: color-mix(in srgb, var(--color) 45%, var(--card)) }
.key:disabled { border-color: var(--border); background: var(--muted); opacity: 1 }
.key strong { font-size: 2.25rem; line-height: 1.1; font-variant-numeric: tabular-nums }
.key > span { display: flex; gap: 0.4rem; align-items: center }
.car { --color: var(--cars) }
.truck { --color: var(--trucks) }
.bicycle { --color: var(--bicycles) }
.adult { --color: var(--adults) }
.child { --color: var(--children) }

/* There may be eight keys, so they share whatever height the screen has left. */
:global(.fitted) .countdown { grid-template-columns: minmax(0, 1fr); gap: 0 }
:global(.fitted) .countdown h1 { font-size: 1.6rem }
:global(.fitted) :is(.countdown p, h2) { max-width: 100%; font-size: 0.85rem; line-height: 1.25; overflow: hidden; text-overflow: ellipsis; white-space: nowrap }
:global(.fitted) .pad { flex: 1; gap: 0.35rem }
:global(.fitted) .key { display: flex; flex-wrap: wrap; gap: 0 0.6rem; align-items: center; min-height: 2.5rem; padding: 0 0.25rem; line-height: 1.1 }
:global(.fitted) .key strong { font-size: 1.6rem; line-height: 1 }

/* An upright phone has the crossing's keys in a row of their own, under the vehicles'. */
@media (orientation: portrait), (min-height: 30.01rem) {
  .pad:has(.crossing):has(.first, .second) { grid-template-rows: auto 1.2fr 1fr 1fr auto 1.2fr }
  .pad:has(.first):has(.second) .crossing { grid-column: 1 / span 2 }
  .pad-column + .crossing { grid-area: 5 / 1 / span 2; grid-template-columns: 1fr 1fr; column-gap: 0.35rem }
  .pad-column + .crossing h2 { grid-column: span 2 }
}

/* In a column of its own, the crossing has two keys where a direction has three. */
.crossing:only-child { grid-template-rows: auto 1fr 1fr; row-gap: 0.35rem }

@media (orientation: landscape) and (max-height: 30rem) {
  .crossing { grid-template-rows: auto 1fr 1fr; row-gap: 0.35rem }
  :global(.fitted) .pad { grid-area: 1 / 2 / span 2; grid-template-rows: auto 1fr 1fr 1fr }
}
