.clash { display: flex; gap: 0.4rem; margin: 0; color: var(--clash); font-size: 0.82rem }
.clash :global(svg) { flex: none; margin-top: 0.2em }

figure {
  display: grid;
  gap: 0.6rem;
  margin: 0;
  padding: 0.75rem;
  border-radius: var(--radius);
  background: color-mix(in srgb, var(--clash) 8%, transparent);
}

.diagram { display: grid; grid-template-columns: fit-content(30%) 1fr; align-items: center; gap: 0.3rem 0.75rem; font-size: 0.78rem }
.strip { display: flex; height: 0.9rem }
.strip i { flex: 1; background: color-mix(in srgb, var(--clash) 12%, transparent) }
.strip .accepted { background: var(--clash) }
.axis { display: flex; justify-content: space-between; color: var(--muted-foreground) }
.choices { gap: 3px }
.axis.choices span { flex: 1; min-width: 0; text-align: center }

@media (max-width: 36rem) {
  .diagram { grid-template-columns: 1fr; gap: 0.15rem; font-size: 0.7rem }
}
