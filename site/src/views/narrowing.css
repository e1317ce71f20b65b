.narrowing { display: grid; justify-items: start; gap: 0.5rem; padding-top: 0.75rem; border-top: 1px solid var(--border); outline: none }
h3 { margin: 0; font: 700 1.05rem var(--font-serif) }
select { width: auto; max-width: 100%; scroll-margin-top: 0.5rem }
.designers-condition { display: flex; align-items: center; gap: 0.4rem; margin: 0; color: var(--wanted-text) }
form { justify-self: stretch; gap: 0.75rem; padding: 0.75rem; border-radius: var(--radius); background: var(--paper) }
fieldset { display: flex; flex-flow: row wrap; align-items: center; gap: 0.4rem 1.25rem }
fieldset > :global(div) { flex: 1 1 14rem }
legend { font: 1.05rem var(--font-serif) }
.condition-buttons { flex-basis: 100% }
output { min-width: 9rem }
