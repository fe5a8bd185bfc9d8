.needs { display: grid; grid-template-columns: repeat(auto-fill, minmax(min(15rem, 100%), 1fr)); gap: 0.75rem; padding: 0; list-style: none }
.needs > li { display: grid; margin: 0 }

.need {
  position: relative;
  display: grid;
  align-content: start;
  gap: 0.1rem;
  padding: 0.75rem 0.75rem 0.75rem 1.75rem;
  border: 1px solid var(--border);
  border-radius: var(--radius);
  background: var(--card);
  color: inherit;
  text-decoration: none;
  overflow: hidden;
}

.need:hover { border-color: var(--ring) }
.need small { color: var(--muted-foreground) }
.need .badge { justify-self: start; margin-top: 0.2rem }
.marker { position: absolute; inset: 0 auto 0 0; width: 0.85rem }
.marker:not(.hatched) { background: var(--cars); opacity: 0.55 }
