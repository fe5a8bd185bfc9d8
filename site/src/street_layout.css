hgroup { flex: 1 1 18rem; min-width: 0 }

.street-nav { display: flex; gap: 1.25rem; border-bottom: 1px solid var(--border); overflow-x: auto }

.street-nav :global(a) {
  padding-block: 0.6rem;
  border-bottom: 3px solid transparent;
  color: var(--muted-foreground);
  font-weight: 600;
  text-decoration: none;
  white-space: nowrap;
}

.street-nav :global(a:hover) { color: var(--foreground) }
.street-nav :global(a[aria-current]) { border-color: var(--paint); color: var(--foreground) }
.street-nav .end { margin-inline-start: auto; font-weight: 400 }

@media print { .street-nav { display: none } }
