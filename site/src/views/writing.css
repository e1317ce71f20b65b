.writing { width: min(40rem, 100vw - 1.5rem); max-width: none; max-height: calc(90dvh - var(--warning-height)); margin-top: calc(5dvh + var(--warning-height)); padding: 1.5rem; scroll-padding-bottom: 6rem }
form { max-width: none }
select { width: 100% }
.field-error { display: block; margin-top: 0.25rem }
.fields { display: grid; grid-template-columns: 7.5rem minmax(0, 2fr) minmax(0, 3fr); gap: 0.75rem }
.fields > :nth-child(-n + 2) { grid-column: 1 / -1 }
.kind { display: flex; flex-flow: row wrap; gap: 0.4rem 1.25rem }
.choices { display: grid; gap: 0.6rem; padding: 0.75rem; border-radius: var(--radius); background: var(--paper); outline: none }
.choices > button { justify-self: start }
.choice { display: grid; grid-template-columns: minmax(0, 1fr) 6rem auto; align-items: start; gap: 0.5rem }
.choice > button { margin-top: 1.6rem }

/* Save stays in sight below a long list of choices, and so does the reason for a refusal. */
footer {
  position: sticky;
  bottom: -1.5rem;
  flex-wrap: wrap;
  margin: 0 -1.5rem -1.5rem;
  padding: 0.75rem 1.5rem;
  border-top: 1px solid var(--border);
  background: var(--paper);
}

@media (max-width: 36rem) {
  .fields { grid-template-columns: 7.5rem minmax(0, 1fr) }
  .fields > :last-child { grid-column: 1 / -1 }
}
