.beside { display: grid; min-height: 0; padding: 0.9rem 1.25rem; border-inline-start: 1px solid var(--border); background: var(--sheet) }
.tray { display: flex; flex-direction: column; gap: 0.75rem; min-height: 0; outline: none }
.dock { display: none }
.drawer { max-height: calc(90dvh - var(--warning-height)); padding: 1rem; scroll-padding-bottom: 4rem }
.back { position: sticky; bottom: 0; width: 100%; margin-top: 0.5rem }

header { display: flex; align-items: center; gap: 0.1rem }
h2 { margin: 0 auto 0 0; font: 700 1.3rem var(--font-serif) }
p { margin: 0 }

.invitation { display: grid; justify-items: start; gap: 0.75rem; padding-top: 0.5rem; color: var(--muted-foreground) }
.invitation .wording { color: var(--foreground); font-size: 1.3rem; font-style: italic }

.lines { flex: 1; min-height: 0; margin: -0.4rem -0.6rem 0; padding: 0; overflow-y: auto; list-style: none }

.lines li {
  display: grid;
  grid-template-columns: auto minmax(0, 1fr) auto auto;
  align-items: baseline;
  gap: 0.55rem;
  margin: 0;
  padding: 0.3rem 0.2rem 0.3rem 0.6rem;
  border-radius: var(--radius);
  animation: arrive 0.9s;
}

.lines li::before { content: ""; width: 0.6rem; height: 0.6rem; border-radius: 50%; background: var(--lead-in) }
.lines .picked::before { background: var(--wanted) }
.lines li > button { align-self: start }
.about { display: grid; justify-items: start }
.about small { color: var(--muted-foreground); font-size: 0.75rem }
.title:hover { text-decoration: underline }
.picked .title { font-weight: 600 }
.cost { font-variant-numeric: tabular-nums }

@keyframes arrive {
  from { background: color-mix(in srgb, var(--lead-in) 30%, transparent) }
}

@media (max-width: 60rem) {
  .beside { display: none }
  .dock { position: fixed; inset: auto 0.75rem 0.75rem; z-index: 5; display: flex; height: 3rem; box-shadow: 0 4px 16px #0005 }
  .dock span { margin-inline-end: auto }
}
