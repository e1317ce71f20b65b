.holder { display: contents }

.unsaved {
  position: fixed;
  inset: 0 0 auto;
  display: grid;
  place-content: center;
  width: auto;
  max-width: none;
  min-height: var(--warning-height);
  margin: 0;
  padding: 0 0.75rem;
  border: 0;
  border-radius: 0;
  background: var(--clash);
  color: var(--sheet);
  font-size: 0.85rem;
  line-height: 1.25;
  text-align: center;
}
