/* It hangs from the top, so that its buttons stay put from one house to the next. */
.visit { width: min(62rem, 100vw - 1.5rem); max-width: none; max-height: calc(88dvh - var(--warning-height)); margin-top: calc(6dvh + var(--warning-height)) }
.members { display: grid; grid-template-columns: repeat(auto-fit, minmax(10.5rem, 1fr)); gap: 0.75rem }
section { padding: 0.75rem; border-radius: var(--radius); background: var(--paper) }
h3 { display: flex; align-items: baseline; justify-content: space-between; gap: 0.5rem; margin: 0 }
.name { font: 700 1.1rem var(--font-serif) }
.length { color: var(--muted-foreground); font-size: 0.8rem; font-weight: 400; white-space: nowrap }
ol { margin: 0; padding: 0; list-style: none }
li { display: grid; grid-template-columns: 1fr auto; align-content: start; align-items: baseline; column-gap: 0.4rem; min-height: 2.6rem; margin: 0.55rem 0 0; padding-inline-start: 0.55rem; border-inline-start: 3px solid var(--lead-in) }
li > :first-child, .skipped small { grid-column: 1 / -1 }
li small { color: var(--muted-foreground); font-size: 0.75rem }
.picked { border-color: var(--wanted) }
.copied { border-color: var(--known) }
.skipped { border-inline-start: 3px dotted var(--paid); color: var(--muted-foreground); font-size: 0.75rem }
.said { font-family: var(--font-serif); font-size: 1.05rem }
.took, .source { white-space: nowrap }
