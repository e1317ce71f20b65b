.street { display: grid; gap: 0.35rem }

/* Its height is fixed, or the rows below would move out from under the pointer as it changed. */
.caption {
  display: flex;
  flex-wrap: wrap;
  height: 1.3rem;
  overflow: hidden;
  align-items: baseline;
  gap: 0 0.9rem;
  margin: 0;
  color: var(--muted-foreground);
  font-size: 0.85rem;
  line-height: 1.3rem;
}

.caption strong { color: var(--foreground) }

/* The drawing is measured in a unit that lets three terraces fill the width. It goes by the window,
   since a container query here made each click three times as slow to lay out. */
.houses {
  --unit: min((100vw - var(--tray-width) - 3rem) / 1000, 1.25px);
  --shoulders: round(7 * var(--unit), 1px);
  display: grid;
  gap: calc(4 * var(--unit));
}

.terrace { display: flex }

.house {
  position: relative;
  display: flex;
  flex: 1 1 auto;
  align-items: end;
  justify-content: center;
  gap: 1px;
  width: auto;
  min-width: 0;
  min-height: 0;
  height: calc(36 * var(--unit));
  padding: 0 calc(3 * var(--unit));
  border-bottom: 2px solid var(--paid);
  border-radius: 0;
  isolation: isolate;
}

/* These are its roof and its walls. */
.house::before, .house::after { content: ""; position: absolute; z-index: -1 }

.house::before {
  inset: 0 0.5px 68%;
  background: var(--roof);
  clip-path: polygon(0 100%, calc(7 * var(--unit)) 0, calc(100% - 7 * var(--unit)) 0, 100% 100%);
}

.house::after {
  inset: 32% calc(1.5 * var(--unit)) 0;
  background: light-dark(#fff, #2e2c27);
  box-shadow: inset 1px 0 var(--roof), inset -1px 0 var(--roof);
}

.house:hover::before { background: var(--wanted) }
.roof-0 { --roof: light-dark(#d9b7a2, #5c4c42) }
.roof-1 { --roof: light-dark(#bcc4c3, #494f4e) }
.roof-2 { --roof: light-dark(#d6c9ab, #575141) }

.person { display: grid; justify-items: center; gap: 1px; color: var(--paid) }
.person::before, .person::after { content: ""; background: currentColor }
.person::before { width: max(var(--shoulders) - 2px, 3px); aspect-ratio: 1; border-radius: 50% }
.person::after { width: var(--shoulders); aspect-ratio: 7 / 12; border-radius: 4px 4px 0 0 }
.person.child::after { width: max(var(--shoulders) - 2px, 3px); aspect-ratio: 5 / 7 }
.person.asked { color: var(--wanted) }
.person.screened_out { color: var(--lead-in) }
.idle .person { color: light-dark(#8b8477, #8f897c) }

@media (max-width: 60rem) {
  .houses { --unit: 0.7px; display: flex; flex-wrap: wrap; justify-content: center; column-gap: 0 }
  .terrace { display: contents }
  .house { flex-grow: 0; padding-inline: 2.5px }
  .caption { height: 2.6rem; align-content: end }
  .hint { display: none }
}
