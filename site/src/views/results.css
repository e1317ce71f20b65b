.results {
  --row-background: var(--sheet);
  min-height: 0;
  margin: 0 0 1rem;
  border: 1px solid var(--border);
  border-radius: var(--radius);
  background: var(--sheet);
}

.question { font-weight: 400; display: grid; justify-items: start; gap: 0.35rem; padding-block: 0.25rem }
.question .wording:hover { text-decoration: underline; text-decoration-thickness: 1px }
.matched { display: flex; flex-wrap: wrap; align-items: center; gap: 0.3rem; margin: 0; color: var(--muted-foreground); font-size: 0.75rem }

.way {
  display: flex;
  flex-wrap: wrap;
  gap: 0.2rem 0.15rem;
  margin: 0;
  padding: 0;
  list-style: none;
  font-size: 0.75rem;
}

/* Each lead-in is a signpost that points on to the next. */
.way li {
  display: flex;
  align-items: center;
  gap: 0.2rem;
  margin: 0;
  padding: 0.08rem 0.8rem 0.08rem 0.45rem;
  border-radius: 4px;
  clip-path: polygon(0 0, calc(100% - 0.45rem) 0, 100% 50%, calc(100% - 0.45rem) 100%, 0 100%);
}

.way .lead-in { background: color-mix(in srgb, var(--lead-in) 24%, transparent); color: var(--lead-in-text) }
.way .paid { background: color-mix(in srgb, var(--paid) 30%, transparent); color: var(--muted-foreground) }

.way .wanted {
  padding-right: 0.45rem;
  background: color-mix(in srgb, var(--wanted) 16%, transparent);
  color: var(--wanted-text);
  font-weight: 600;
  clip-path: none;
}

.figure { display: grid; gap: 0.2rem; width: clamp(6rem, 9.5vw, 8rem); color: var(--muted-foreground); text-align: start }
.figure b { color: var(--foreground); font-size: 1.05rem; font-variant-numeric: tabular-nums }
.figure small { font-size: 0.75rem }

@media (max-width: 60rem) {
  .figure { width: 8rem }
}
