.outcome { break-inside: avoid }
h2 { font-size: 1rem }
strong { font-size: 1.2rem }

/* The hours sort by their position, so the table takes them for numbers and puts them on the right. */
.outcome :global(tr > :first-child) { text-align: start }
.outcome :global(th:first-child button) { flex-direction: row }
