p { margin: 0 }
.total { display: grid; gap: 0.5rem; padding-bottom: 0.75rem; border-bottom: 1px solid var(--border) }
.headline { color: var(--muted-foreground) }
.headline b { color: var(--foreground); font: 700 2.4rem / 1 var(--font-serif) }
.meter { position: relative }
.meter :global(.bar) { height: 14px; border-radius: 4px }

.overrun {
  position: absolute;
  inset: -3px 0 -3px auto;
  border-left: 2px solid var(--clash);
  background: repeating-linear-gradient(120deg, var(--clash) 0 2px, transparent 2px 6px);
}

.split-up { display: flex; gap: 0.9rem; font-size: 0.82rem }
.left { margin-inline-start: auto; font-weight: 600 }
.budget { display: grid; grid-template-columns: auto 1fr 3rem; align-items: center; gap: 0.6rem; font-size: 0.82rem }
.budget span { text-align: end }
.longest, .on-untested { color: var(--muted-foreground); font-size: 0.82rem }
.longest button { font-size: inherit }
.saving { color: var(--wanted-text); font-size: 0.82rem }
