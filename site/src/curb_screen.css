/* Taps go on landing after the time has run out, so no control may come to where a key was.
   src/scenes/counter_layout.tests checks that, and it rests on these two heights.

   While the timer runs, the keys begin about 6.8rem down: --timer-room, and 1.8rem for the
   directions' names and the gaps. Afterwards "Save count" ends about 5.2rem down: 2.45rem for the
   smaller timer and a gap, and --form-height. So the form ends above where the keys began. Only
   words go under it and push the keys down, and Undo stays at the foot. */
.counter { --timer-room: 5rem; --form-height: 2.75rem }

/* The timer, the keys and Undo share the window, though on a tall one the keys stop growing. */
.counter { display: flex; flex-direction: column; gap: 0.4rem; height: 100%; max-height: 46rem }
.timer-room { display: grid; flex: none; gap: 0.25rem; align-content: center; min-height: var(--timer-room) }
.keys { flex: 1; min-height: 0 }

/* A long name is cut short, since another line would move all that's below it. */
.countdown { grid-template-columns: minmax(0, 1fr); gap: 0; justify-items: center; text-align: center }
.countdown h1 { font-size: 1.6rem; font-variant-numeric: tabular-nums }
.countdown p { max-width: 100%; font-size: 0.85rem; line-height: 1.25; overflow: hidden; text-overflow: ellipsis; white-space: nowrap }

/* Once the time is up, the timer's words go side by side, and the form has one row under them. */
.finished .countdown { display: flex; flex-flow: row wrap; gap: 0 0.75rem; justify-content: center; align-items: center }
.finished .countdown h1 { font-size: 1.25rem; line-height: 1.2 }
.finished .countdown p { flex: 1 1 11rem; max-width: max-content; font-size: 0.8rem; line-height: 1.2 }
.timer-room form { display: grid; grid-template-columns: minmax(0, 1fr) fit-content(55%); gap: 0.25rem 0.4rem; align-items: start; max-width: none }
.timer-room form > button { height: var(--form-height); padding-inline: 0.5rem; line-height: 1.1; white-space: normal }
.timer-room input { width: 100%; height: var(--form-height) }

/* Stet adds a refusal to the form, so its elements aren't this file's. */
.timer-room :global(.form-error) { grid-column: 1 / -1 }
.timer-room :is(.muted, .alert, :global(.form-error), :global(.field-error)) { margin: 0; font-size: 0.8rem; line-height: 1.2 }

/* A phone on its side is a wide window that's no higher than the 30rem that eight keys need under
   the timer. style.css and tap_pad.css have the same test. The keys then have a column of their own,
   which no control can come into. The other is at least as wide as Undo and Discard. */
@media (orientation: landscape) and (max-height: 30rem) {
  .counter { display: grid; grid-template-columns: max(11.5rem, 30%) minmax(0, 1fr); grid-template-rows: minmax(0, 1fr) auto; max-width: none }
  .keys { grid-area: 1 / 2 / span 2; margin-bottom: 0.5rem }

  /* A long refusal scrolls, and the 3px keep that from clipping a focus ring. */
  .timer-room { align-content: start; margin: -3px; padding: 3px; overflow-y: auto }
  .row { flex-wrap: nowrap; gap: 0 }
  .row > button { padding-inline: 0.5rem; font-size: 0.85rem }
  .row :global(svg) { display: none }
}
