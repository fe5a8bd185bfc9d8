/* These are pressed outdoors, often with one hand. */
.card > button { width: 100%; min-height: 3rem }

/* The timer, the keys and Undo take just the room between the page's bars, so nothing scrolls. */
.counter { display: flex; flex-direction: column; gap: 0.4rem; height: 100%; max-height: 46rem }

/* Taps go on landing after the time has run out, so no control may come to where a key was. The
   form fits in the timer's room, Undo stays where it is, and only words push the keys aside. */
.heading { display: grid; flex: none; gap: 0.25rem; align-content: center; min-height: 5rem }
.heading form { display: grid; grid-template-columns: minmax(0, 1fr) fit-content(55%); gap: 0.25rem 0.4rem; align-items: start; max-width: none }
.heading form > button { height: 2.75rem; padding-inline: 0.5rem; line-height: 1.1; white-space: normal }
.heading input { width: 100%; height: 2.75rem }
.heading :global(.form-error) { grid-column: 1 / -1 }
.heading :is(.muted, .alert, :global(.form-error), :global(.field-error)) { margin: 0; font-size: 0.8rem; line-height: 1.2 }

@media (orientation: landscape) and (max-height: 30rem) {
  .counter { display: grid; grid-template-columns: max(11.5rem, 30%) minmax(0, 1fr); grid-template-rows: minmax(0, 1fr) auto; max-width: none }
  .heading { align-content: start; margin: -3px; padding: 3px; overflow-y: auto }
  .row { flex-wrap: nowrap; gap: 0 }
  .row > button { padding-inline: 0.5rem; font-size: 0.85rem }
  .row :global(svg) { display: none }
}
