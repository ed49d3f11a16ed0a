.code {
  padding-block: 0.5rem;
  border-block: 1px solid var(--border);
  margin-inline: -1rem;
  background: var(--paper);
  user-select: none;
  -webkit-user-select: none;
  -webkit-tap-highlight-color: transparent;
}

@media (min-width: 60rem) {
  .code { margin: 0; border: 1px solid var(--border); border-radius: var(--radius) }
}

.line { display: grid; grid-template-columns: 2.5rem minmax(0, 1fr); padding-right: 0.5rem }
.line.selected { background: var(--marker-wash); box-shadow: inset 3px 0 #dba800 }
.line.supporting { background: var(--support-wash); box-shadow: inset 3px 0 var(--primary-text) }

.line-number {
  display: flex;
  align-items: start;
  justify-content: end;
  min-height: 0;
  padding: 0 0.6rem 0 0;
  color: var(--muted-foreground);
  font: 0.75rem/2rem var(--mono);
}

/* A blank line has nothing to tap, so it needs less room. */
.line-number:disabled { line-height: 1rem }

/* Lines are tall enough for a finger, and a long one wraps under its own start. */
code {
  padding: 0;
  border: 0;
  background: none;
  font: 0.94rem/2rem var(--mono);
  font-variant-ligatures: none;
  text-indent: -2ch;
  white-space: pre-wrap;
  overflow-wrap: anywhere;
}

.piece { padding-block: 0.45rem; cursor: pointer }
.picked:not(.first), .picked.first .token { padding-block: 0.35rem; background: var(--marker) }

.ink-keyword { color: light-dark(#7a35b8, #d2a8ff) }
.ink-number { color: light-dark(#0b5cad, #8ac4ff) }
.ink-string { color: light-dark(#a8400c, #ffb487) }
.ink-comment { color: var(--muted-foreground); font-style: italic }
.ink-punctuation { color: light-dark(#4f4a42, #bdb7ab) }
.piece.picked { color: var(--marker-ink) }

.slip { text-decoration: underline wavy var(--destructive) 2px; text-underline-offset: 0.3em }

@media (hover: hover) {
  .piece:hover .token { border-radius: 2px; outline: 2px solid #dba800 }
}
