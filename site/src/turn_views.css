.offers { display: grid; grid-template-columns: repeat(5, 1fr); gap: 0.5rem }

.offer { display: grid; gap: 0; justify-content: center; justify-items: center; padding: 0.5rem; border: 1px solid var(--input); border-radius: var(--radius) }
.offer:hover { background: var(--selected) }
.offer small { color: var(--muted-foreground) }
.offer[aria-pressed=true] { border-color: var(--primary); background: var(--primary); color: var(--primary-foreground) }
.offer[aria-pressed=true] small { color: inherit }

@media (max-width: 44rem) { .offers { grid-template-columns: repeat(2, 1fr) } }

.turn { flex-wrap: wrap }
.turn > div { flex: 1 1 15rem }
