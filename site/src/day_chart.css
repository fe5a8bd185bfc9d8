.chart { --axis: 2.25rem; display: block; margin-inline: 0; break-inside: avoid; print-color-adjust: exact }

/* The second direction mirrors the first, so its bars hang from the road. */
.side { display: flex; flex-direction: column; gap: 1rem }
.side.second { flex-direction: column-reverse }
h3 { margin: 0; font-size: 0.95rem }

.lane { position: relative; display: flex; height: 8.5rem; margin-left: var(--axis) }
.slot { position: relative; display: flex; flex: 1; min-width: 0; padding-inline: 0.12% }
/* Where there's room, a whole pixel parts the bars, or on a phone two of them could look like one. */
.lane:not(.long) .slot { padding-inline: max(0.12%, 0.5px) }
.slot:hover { background: var(--accent); filter: brightness(0.92) }

.hole { flex: 1; border-radius: 2px }
.bar { display: flex; flex: 1; flex-direction: column-reverse }
.second .bar { flex-direction: column }
.thin { opacity: 0.55 }
.car { background: var(--cars) }
.truck { background: var(--trucks) }
.bicycle { background: var(--bicycles) }
.adult { background: var(--adults) }
.child { background: var(--children) }

/* A slot in which nothing passed still gets a sliver, to show that it was counted. */
.bar > :first-child { min-height: 1px }

.gridline {
  position: absolute;
  inset-inline: calc(-1 * var(--axis)) 0;
  display: grid;
  grid-template-columns: var(--axis) 1fr;
  align-items: center;
  translate: 0 -50%;
  color: var(--muted-foreground);
  font-size: 0.75rem;
}

.gridline::after { content: ""; border-top: 1px solid var(--border) }
.half { top: 50% }
:is(.first, .crossing) .full { top: 0 }
.second .full { top: 100% }

.busiest, .busiest-key { background: color-mix(in srgb, var(--foreground) 9%, transparent) }
.busiest { position: absolute }
:is(.first, .crossing) .busiest { inset-block: -0.6rem 0 }
:is(.first, .crossing) .busiest, .busiest-key { border-top: 3px solid var(--foreground) }
.second .busiest { inset-block: 0 -0.6rem; border-bottom: 3px solid var(--foreground) }

.road { position: relative; height: 2rem; margin: 2px 0 2px var(--axis); background: var(--asphalt); color: #fff; font-size: 0.75rem; font-weight: 600 }
.road::before { content: ""; position: absolute; inset: calc(50% - 1px) 0; background: repeating-linear-gradient(90deg, var(--paint) 0 9px, transparent 9px 16px) }
.room { position: absolute; container-type: inline-size }

/* A name has a notch above and below its start, and hides the road's paint around it. */
.room > span {
  display: block;
  width: max-content;
  background: linear-gradient(#fff9 20%, transparent 0 80%, #fff9 0) 0 0 / 1px 100% no-repeat var(--asphalt);
  box-shadow: -0.25rem 0 var(--asphalt), 0.25rem 0 var(--asphalt);
  line-height: 2rem;
}

/* The widest name is about 3em wide. */
@container (width < 3.4em) { .room > span { display: none } }

figcaption { display: flex; flex-wrap: wrap; gap: 0.35rem 1rem; margin-top: 1rem; color: var(--muted-foreground); font-size: 0.85rem }
figcaption > span { display: inline-flex; gap: 0.35rem; align-items: center }
figcaption i { width: 0.85rem; height: 0.85rem; border-radius: 2px }
.unit { margin-right: auto }

@media (max-width: 56rem) {
  .road::before { content: none }
}
