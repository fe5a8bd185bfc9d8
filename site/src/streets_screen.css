.streets { display: grid; grid-template-columns: repeat(auto-fill, minmax(min(26rem, 100%), 1fr)); gap: 1rem }
.street { display: grid; grid-template-columns: minmax(0, 1fr); align-content: start; gap: 0.6rem; color: inherit; text-decoration: none }
.street:hover { border-color: var(--ring) }
.street > * { margin: 0 }
h2 { font-size: 1.25rem }

.skyline { display: flex; gap: 1px; height: 6rem; border-bottom: 0.4rem solid var(--asphalt) }
.skyline > span { flex: 1 }
.bar { align-self: end; min-height: 1px; background: var(--cars) }
