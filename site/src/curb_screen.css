/* These are pressed outdoors, often with one hand. */
.card > button { width: 100%; min-height: 3rem }

/* The timer, the keys and Undo take just the room between the page's bars, so nothing scrolls. */
:global(.shell):has(.counter):not(:has(form)) { display: flex; flex-direction: column; height: 100dvh; min-height: 28rem }
:global(main):has(.counter) { flex: 1; width: 100%; min-height: 0; padding: 0.25rem 0.5rem }
.counter { display: flex; flex-direction: column; gap: 0.4rem; height: 100%; max-height: 46rem }
.counter:has(form) { height: auto }

/* A message would cover keys at the foot of the window, so it goes over the top bar. */
:global(body):has(.counter) { padding-bottom: 0 }
:global(body):has(.counter) :global(.toasts) { --toasts-inset: 0 0.5rem auto auto }
:global(body):has(.counter) :global(#notices) { inset: 0 0.5rem auto; max-height: 3.25rem; overflow-y: auto; font-size: 0.8rem; line-height: 1.2 }

@media (orientation: landscape) and (max-height: 30rem) {
  :global(.shell):has(.counter):not(:has(form)) { min-height: 19rem }
  .counter:not(:has(form)) { display: grid; grid-template-columns: 11.5rem minmax(0, 1fr); grid-template-rows: 1fr auto; max-width: none }
}
