.finder { display: flex; flex: 1; flex-direction: column; gap: 0.6rem; min-height: 0; outline: none }
.controls { display: flex; flex-wrap: wrap; gap: 0.6rem }
.search { flex: 1 1 16rem; width: auto; background-color: var(--sheet) }
.summary { display: flex; flex-wrap: wrap; align-items: center; justify-content: space-between; gap: 0.3rem 1rem; min-height: 1.4rem }
.summary > * { margin: 0; color: var(--muted-foreground); font-size: 0.85rem; font-weight: 400 }
.topics { display: flex; flex-wrap: wrap; gap: 0.35rem }

.topics button {
  min-height: 0;
  height: auto;
  padding: 0.2rem 0.7rem;
  border-radius: 1rem;
  background: var(--sheet);
  font-size: 0.85rem;
}

.topics button[aria-pressed="true"] {
  border-color: transparent;
  background: var(--primary);
  color: var(--primary-foreground);
}

@media (max-width: 60rem) {
  .topics { flex-wrap: nowrap; margin-inline: -1rem; padding: 2px 1rem; overflow-x: auto; scrollbar-width: none }
  .topics button { flex: none }
}
