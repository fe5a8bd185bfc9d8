/* The keys share whatever room the pad is given, however wide their numbers get. None is lower
   than --least, which is the 40 pixels that a thumb needs. */
.pad { --least: 2.5rem; display: grid; grid-auto-flow: column; grid-auto-columns: minmax(0, 1fr); grid-template-rows: max-content minmax(var(--least), 1.5fr) repeat(2, minmax(var(--least), 1fr)); gap: 0.35rem }
.pad-column { display: grid; grid-row: span 4; grid-template: subgrid / minmax(0, 1fr) }
h2 { max-width: 100%; margin: 0; font-size: 0.85rem; line-height: 1.25; overflow: hidden; text-align: center; text-overflow: ellipsis; white-space: nowrap }

/* Once the time is up the keys only show their numbers, so they can shrink, and then scroll, to make
   room for the words above them. */
.pad.finished { --least: 1.9rem; overflow-y: auto }

/* Quick taps, or two thumbs at once, mustn't zoom the page or select its text. */
.key {
  display: flex;
  flex-wrap: wrap;
  gap: 0 0.6rem;
  place-content: center;
  align-items: center;
  min-height: 0;
  padding: 0 0.25rem;
  border: 2px solid var(--color);
  border-radius: 0.9rem;
  background: color-mix(in srgb, var(--color) 14%, var(--card));
  line-height: 1.1;
  touch-action: pan-y;
  user-select: none;
}

.key:active { background: color-mix(in srgb, var(--color) 45%, var(--card)) }
.key:disabled { border-color: var(--border); background: var(--muted); opacity: 1 }
.key strong { font-size: 1.6rem; line-height: 1; font-variant-numeric: tabular-nums }
.key > span { display: flex; gap: 0.4rem; align-items: center }
.car { --color: var(--cars) }
.truck { --color: var(--trucks) }
.bicycle { --color: var(--bicycles) }
.adult { --color: var(--adults) }
.child { --color: var(--children) }

/* Anything but a phone on its side has the crossing's keys in a row of their own, under the
   vehicles'. curb_screen.css says why that's told by 30rem. */
@media not all and (orientation: landscape) and (max-height: 30rem) {
  .pad:has(.crossing):has(.first, .second) { grid-template-rows: max-content minmax(var(--least), 1.2fr) repeat(2, minmax(var(--least), 1fr)) max-content minmax(var(--least), 1.2fr) }
  .pad:has(.first):has(.second) .crossing { grid-column: 1 / span 2 }
  .pad-column + .crossing { grid-area: 5 / 1 / span 2; grid-template-columns: 1fr 1fr; column-gap: 0.35rem }
  .pad-column + .crossing h2 { grid-column: span 2 }
}

/* In a column of its own, the crossing has two keys where a direction has three. */
.crossing:only-child { grid-template-rows: auto 1fr 1fr; row-gap: 0.35rem }

/* A phone on its side has the crossing beside the directions. */
@media (orientation: landscape) and (max-height: 30rem) {
  .crossing { grid-template-rows: auto 1fr 1fr; row-gap: 0.35rem }
  .pad { grid-template-rows: auto repeat(3, minmax(0, 1fr)) }
}

/* A key is narrow on the smallest phones, and on any that's on its side, but needs room for four
   digits. */
@media (max-width: 23rem), (max-height: 30rem) {
  .key { column-gap: 0.35rem }
  .key > span { gap: 0.25rem; font-size: 0.85rem }
}
