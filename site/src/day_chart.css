.chart { --axis: 2.25rem; display: block; margin-inline: 0; break-inside: avoid; print-color-adjust: exact }

/* The second direction mirrors the first, so its bars hang from the road. */
.side { display: flex; flex-direction: column; gap: 1rem }
.side.second { flex-direction: column-reverse }
h3 { margin: 0; font-size: 0.95rem }

.lane { position: relative; display: flex; height: 8.5rem; margin-left: var(--axis) }
.slot { position: relative; display: flex; flex: 1; min-width: 0; padding-inline: 0.12% }
/* Where there's room, a whole pixel parts the bars, or on a phone two of them could look like one. */
.chart:not(:has(.long)) .slot { padding-inline: max(0.12%, 0.5px) }
.slot:hover { background: var(--accent); filter: brightness(0.92) }

.hole { flex: 1; border-radius: 2px }
.bar { display: flex; flex: 1; flex-direction: column-reverse }
.second .bar { flex-direction: column }
.thin { opacity: 0.55 }
.car { background: var(--cars) }
.truck { background: var(--trucks) }
.bicycle { background: var(--bicycles) }
.adult { background: var(--adults) }
.child { background: var(--children) }

/* A slot in which nothing passed still gets a sliver, to show that it was counted. */
.bar > :first-child { min-height: 1px }

.gridline {
  position: absolute;
  inset-inline: calc(-1 * var(--axis)) 0;
  display: grid;
  grid-template-columns: var(--axis) 1fr;
  align-items: center;
  translate: 0 -50%;
  color: var(--muted-foreground);
  font-size: 0.75rem;
}

.gridline::after { content: ""; border-top: 1px solid var(--border) }
.half { top: 50% }
:is(.first, .crossing) .full { top: 0 }
.second .full { top: 100% }

.busiest, .busiest-key { background: color-mix(in srgb, var(--foreground) 9%, transparent) }
.busiest { position: absolute }
:is(.first, .crossing) .busiest { inset-block: -0.6rem 0 }
:is(.first, .crossing) .busiest, .busiest-key { border-top: 3px solid var(--foreground) }
.second .busiest { inset-block: 0 -0.6rem; border-bottom: 3px solid var(--foreground) }

.road { display: flex; margin: 2px 0 2px var(--axis); background: var(--asphalt); color: #fff; font-size: 0.75rem; font-weight: 600; overflow: hidden }
.road > span { display: flex; flex: 1; gap: 0.5rem; align-items: center; min-width: 0; height: 2rem; padding-inline: 0.35rem 0.5rem; border-left: 1px solid #fff6; white-space: nowrap }
.road > span::after { content: ""; flex: 1; height: 2px; background: repeating-linear-gradient(90deg, var(--paint) 0 9px, transparent 9px 16px) }

figcaption { display: flex; flex-wrap: wrap; gap: 0.35rem 1rem; margin-top: 1rem; color: var(--muted-foreground); font-size: 0.85rem }
figcaption > span { display: inline-flex; gap: 0.35rem; align-items: center }
figcaption i { width: 0.85rem; height: 0.85rem; border-radius: 2px }
.unit { margin-right: auto }

@media (max-width: 56rem) {
  .road > span::after { content: none }
  .long > span:nth-child(even), .very-long > span:not(:nth-child(4n + 1)) { visibility: hidden }
}
