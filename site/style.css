@import "stet/look";

@palette { color: #0b7a53; gray: warm }

:root {
  --radius: 12px;
  --font-size: 16px;
  --mono: ui-monospace, "Roboto Mono", "Droid Sans Mono", Menlo, Consolas, "Liberation Mono", monospace;
  --desk: light-dark(#f6f4ee, #11100e);
  --paper: light-dark(#fffefb, #1b1a17);

  /* Yellow always means selected, and green means that a line supports the selection. */
  --marker: #ffdf5e;
  --marker-ink: #2b2200;
  --marker-wash: light-dark(#fff6d1, #3a3212);
  --support-wash: light-dark(#e4f5ec, #16302a);

  /* Quick taps widen the selection, so they mustn't zoom the page. */
  touch-action: manipulation;
  scroll-padding-block: 5rem 11rem;
}

body { background: var(--desk) }

/* A step's main buttons stay under the thumb. */
.dock {
  position: sticky;
  bottom: 0;
  z-index: 2;
  display: grid;
  grid-template-columns: minmax(0, 1fr);
  gap: 0.5rem;
  margin: auto -1rem 0;
  padding: 0.625rem 1rem max(0.75rem, env(safe-area-inset-bottom));
  border-top: 1px solid var(--border);
  background: var(--paper);
}

.dock-buttons { display: flex; gap: 0.5rem }
.dock-buttons > * { min-height: 2.875rem }
.dock-buttons > .primary { flex: 1 }

@media (min-width: 60rem) {
  .dock { margin: 0; padding: 0.75rem 0; background: var(--desk) }
}

.toasts { --toasts-inset: auto 1rem 5rem auto }
