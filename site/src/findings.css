.findings { display: grid; gap: 0.75rem; align-content: start; break-inside: avoid }
h2 { font-size: 1rem }
dl { display: grid; grid-template-columns: 1fr; gap: 0.9rem; margin: 0 }
dl > div { display: block }
dt, dd { margin: 0; color: var(--muted-foreground); font-size: 0.875rem; font-weight: 400 }
.figure { color: var(--foreground); font-size: 1.4rem; font-weight: 700; line-height: 1.35 }
.missing { color: var(--muted-foreground); font-weight: 400 }
