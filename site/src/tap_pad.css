.countdown { grid-template-columns: minmax(0, 1fr); gap: 0; justify-items: center; text-align: center }
.countdown h1 { font-size: 1.6rem; font-variant-numeric: tabular-nums }
.countdown p, h2 { max-width: 100%; font-size: 0.85rem; line-height: 1.25; overflow: hidden; text-overflow: ellipsis; white-space: nowrap }

/* The keys share whatever room the screen has left, however wide their numbers get. */
.pad { --least: 2.5rem; display: grid; flex: 1; min-height: 0; grid-auto-flow: column; grid-auto-columns: minmax(0, 1fr); grid-template-rows: max-content minmax(var(--least), 1.5fr) repeat(2, minmax(var(--least), 1fr)); gap: 0.35rem }
.pad-column { display: grid; grid-row: span 4; grid-template: subgrid / minmax(0, 1fr) }
h2 { margin: 0; text-align: center }
:global(.finished) .pad { --least: 1.9rem; overflow-y: auto }

/* Quick taps, or two thumbs at once, mustn't zoom the page or select its text. */
.key {
  display: flex;
  flex-wrap: wrap;
  gap: 0 0.6rem;
  place-content: center;
  align-items: center;
  min-height: 0;
  padding: 0 0.25rem;
  border: 2px solid var(--color);
  border-radius: 0.9rem;
  background: color-mix(in srgb, var(--color) 14%, var(--card));
  line-height: 1.1;
  touch-action: pan-y;
  user-select: none;
}

.key:active { background: color-mix(in srgb, var(--color) 45%, var(--card)) }
.key:disabled { border-color: var(--border); background: var(--muted); opacity: 1 }
.key strong { font-size: 1.6rem; line-height: 1; font-variant-numeric: tabular-nums }
.key > span { display: flex; gap: 0.4rem; align-items: center }
.car { --color: var(--cars) }
.truck { --color: var(--trucks) }
.bicycle { --color: var(--bicycles) }
.adult { --color: var(--adults) }
.child { --color: var(--children) }

/* The timer makes room for the form that saves the count. */
:global(.finished) .countdown { display: flex; flex-flow: row wrap; gap: 0 0.75rem; justify-content: center; align-items: center }
:global(.finished) .countdown h1 { font-size: 1.25rem; line-height: 1.2 }
:global(.finished) .countdown p { flex: 1 1 11rem; max-width: max-content; font-size: 0.8rem; line-height: 1.2 }

/* An upright phone has the crossing's keys in a row of their own, under the vehicles'. */
@media (orientation: portrait), (min-height: 30.01rem) {
  .pad:has(.crossing):has(.first, .second) { grid-template-rows: max-content minmax(var(--least), 1.2fr) repeat(2, minmax(var(--least), 1fr)) max-content minmax(var(--least), 1.2fr) }
  .pad:has(.first):has(.second) .crossing { grid-column: 1 / span 2 }
  .pad-column + .crossing { grid-area: 5 / 1 / span 2; grid-template-columns: 1fr 1fr; column-gap: 0.35rem }
  .pad-column + .crossing h2 { grid-column: span 2 }
}

/* In a column of its own, the crossing has two keys where a direction has three. */
.crossing:only-child { grid-template-rows: auto 1fr 1fr; row-gap: 0.35rem }

@media (orientation: landscape) and (max-height: 30rem) {
  .crossing { grid-template-rows: auto 1fr 1fr; row-gap: 0.35rem }
  .pad { grid-area: 1 / 2 / span 2; grid-template-rows: auto repeat(3, minmax(0, 1fr)); margin-bottom: 0.5rem }
}

/* A narrow key needs room for four digits. */
@media (max-width: 23rem), (max-height: 30rem) {
  .key { column-gap: 0.35rem }
  .key > span { gap: 0.25rem; font-size: 0.85rem }
}
