p { margin: 0 }

.language { display: flex; align-items: center; gap: 0.4rem }
.language label, .language button { flex: none; font-size: 0.875rem }
.language button { padding-inline: 0.6rem }
.language :global(select) { min-width: 0; max-width: 11rem }

.ladder { display: flex; gap: 0.3rem; margin: -2px; padding: 2px; overflow-x: auto; scrollbar-width: none }

.ladder button {
  flex: none;
  height: 2.25rem;
  min-height: 0;
  padding: 0 0.75rem;
  border-radius: 2rem;
  font-size: 0.875rem;
  /* This undoes the page's scroll padding, so that showing a rung scrolls only the ladder. */
  scroll-margin: 0 2.5rem -11rem;
}

.ladder > span {
  padding: 0 0.75rem;
  border: 1px dashed var(--input);
  border-radius: 2rem;
  color: var(--muted-foreground);
  font-size: 0.875rem;
  line-height: calc(2.25rem - 2px);
}

.ladder small { color: inherit; font-size: 0.75rem }
.ladder .passed { background: var(--marker-wash) }
.ladder [aria-pressed="true"] { border-color: #dba800; background: var(--marker); color: var(--marker-ink) }

@media (min-width: 60rem) {
  .ladder { flex-wrap: wrap }
}

[role="status"] { display: flex; flex-wrap: wrap; gap: 0 1rem; font-size: 0.875rem; font-weight: 500 }
.key::before { content: ""; display: inline-block; width: 0.7em; height: 0.7em; margin-right: 0.4em; border-radius: 2px }
.key.selected::before { background: #e9b800 }
.key.supporting::before { background: var(--primary-text) }

.hint { margin-top: -0.4rem; color: var(--muted-foreground); font-size: 0.875rem }

#key-help { color: var(--muted-foreground); font-size: 0.8rem }

@media (hover: none), (max-width: 40rem) {
  #key-help { display: none }
}
