@import "stet/look";

@palette { color: #0f6f6a; gray: warm }

/* Each color means one thing everywhere: in the chips, the bars and the people in the street. */
:root {
  --wanted: light-dark(#0f766e, #3cc4b4);
  --lead-in: light-dark(#e09324, #f0ad4e);
  --paid: light-dark(#cfc9bd, #57534b);
  --known: light-dark(#3b78c4, #7fb2f0);
  --clash: light-dark(#b3261e, #ff9088);
  --wanted-text: light-dark(#0b5a54, #7fe0d4);
  --lead-in-text: light-dark(#7d4a00, #f7c982);
  --paper: light-dark(#f7f3ea, #1b1a17);
  --sheet: light-dark(#fffefb, #23221e);
  --tray-width: clamp(20rem, 27vw, 25rem);
  --warning-height: 0rem;
  --font-serif: "Iowan Old Style", "Palatino Linotype", Charter, Georgia, "Liberation Serif", serif;
  --font-heading: var(--font-serif);
}

/* The warning of unsaved changes lies along the top, and the page and its dialogs make room. */
:root:has(.unsaved) { --warning-height: 2.5rem }
html { scroll-padding-top: var(--warning-height) }

body { background: var(--paper) }

.workbench {
  display: grid;
  grid-template-columns: minmax(0, 1fr) var(--tray-width);
  height: 100dvh;
  min-height: 38rem;
  padding-top: var(--warning-height);
}

.workbench > main {
  display: flex;
  flex-direction: column;
  gap: 0.75rem;
  min-height: 0;
  padding: 0.9rem 1.5rem 0;
}

.masthead {
  display: flex;
  flex-wrap: wrap;
  align-items: baseline;
  gap: 0.1rem 1rem;

  h1 { margin: 0; font-size: 1.5rem }
  h1 svg { margin-inline-end: 0.5rem; color: var(--wanted) }
  p { margin: 0; color: var(--muted-foreground) }
}

dialog > header { display: flex; align-items: start; gap: 0.25rem }
dialog > header > button { margin: 0 }
dialog > header hgroup { flex: 1 }
dialog > header h2 { font: 700 1.4rem / 1.25 var(--font-serif) }

/* In their usual corner, toasts would cover the button that applies a condition. */
:root:has(.condition-buttons) .toasts { --toasts-inset: calc(var(--warning-height) + 0.5rem) 1rem auto auto }

.wording { font-family: var(--font-serif); font-size: 1.08rem; line-height: 1.3 }
.labelled { display: flex; flex-wrap: wrap; align-items: baseline; gap: 0.15rem 0.5rem }

/* The designer's own words may be long, and have no spaces to break at. */
dialog, .question, .about { overflow-wrap: anywhere }
:is(dialog, .question) .badge, .labelled button { flex: 0 1 auto; height: auto; overflow-wrap: anywhere; text-align: start; white-space: normal }

.bar {
  display: flex;
  height: 6px;
  overflow: hidden;
  border-radius: 3px;
  background: color-mix(in srgb, var(--paid) 25%, transparent);

  i { flex: none }
  .wanted { background: var(--wanted) }
  .lead-in { background: var(--lead-in) }
  .paid { background: repeating-linear-gradient(120deg, var(--paid) 0 2px, transparent 2px 4px) }
}

.key { white-space: nowrap }
.key::before { content: ""; display: inline-block; width: 0.6rem; height: 0.6rem; margin-inline-end: 0.35rem; border-radius: 50%; background: var(--paid) }
.key.wanted::before { background: var(--wanted) }
.key.lead-in::before { background: var(--lead-in) }

@media (max-width: 60rem) {
  .workbench { display: block; height: auto }

  /* These leave room for the tray's bar, at the end of the page and below the focus. */
  .workbench > main { padding: 0.9rem 1rem 4.5rem }
  html { scroll-padding-bottom: 4.5rem }
}
