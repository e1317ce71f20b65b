.details { width: min(50rem, 100vw - 1.5rem); max-width: none; max-height: calc(90dvh - var(--warning-height)); margin-top: calc(5dvh + var(--warning-height)); padding: 1.5rem }
.answers { display: flex; flex-wrap: wrap; gap: 0.3rem; padding: 0; list-style: none }
.answers li { margin: 0 }
.already-known { width: fit-content }
.rare { padding: 0.75rem; border-radius: var(--radius); background: var(--paper); font-size: 0.9rem }
.halves { display: grid; margin-top: 1rem; grid-template-columns: repeat(auto-fit, minmax(16rem, 1fr)); gap: 1rem 2.5rem }
h3 { margin: 0; font: 700 1.05rem var(--font-serif) }
ol { margin: 0; padding: 0; list-style: none }

ol li {
  display: grid;
  grid-template-columns: 1fr auto;
  align-items: baseline;
  gap: 0.2rem 0.75rem;
  margin: 0.6rem 0 0;
  font-size: 0.9rem;
}

ol li :global(.bar) { grid-column: 1 / -1 }
small { display: block; color: var(--muted-foreground); font-size: 0.75rem }
em { color: var(--muted-foreground) }
b { font-variant-numeric: tabular-nums }
b, em { white-space: nowrap }
.blamed { color: var(--clash); font-weight: 600 }
.sum { margin: 0.75rem 0 0; font-size: 0.9rem }
.own-actions { display: flex; gap: 0.5rem; margin-inline-end: auto }

/* The buttons stay in sight while a long route scrolls past. The focus stays clear of them,
   with room for each further row that the footer has. */
.details { scroll-padding-bottom: calc(4.5rem + var(--condition-row, 0rem) + var(--refusal-row, 0rem) + var(--own-row, 0rem)) }
.details:has(:global(.condition-buttons)) { --condition-row: 2.75rem }
.details:has(:global(.refusal)) { --refusal-row: 25dvh }

@media (max-width: 30rem) {
  .details:has(.own-actions) { --own-row: 2.75rem }
}

footer {
  position: sticky;
  bottom: -1.5rem;
  flex-wrap: wrap;
  margin: 0.75rem -1.5rem -1.5rem;
  padding: 0.75rem 1.5rem;
  border-top: 1px solid var(--border);
  background: var(--paper);
}
