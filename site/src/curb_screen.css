/* These are pressed outdoors, often with one hand. */
.card > button { width: 100%; min-height: 3rem }

/* The timer, the keys and Undo take just the room between the page's bars. */
.fitted { display: flex; flex-direction: column; gap: 0.4rem; height: min(100dvh - var(--look-bars) - 1rem, 46rem); margin-block: -1rem }
.fitted:has(form) { height: auto }

@media (orientation: landscape) and (max-height: 30rem) {
  .fitted:not(:has(form)) { display: grid; grid-template-columns: 10.5rem minmax(0, 1fr); grid-template-rows: 1fr auto; max-width: none; height: calc(100dvh - var(--look-bars) - 1.5rem) }
}
