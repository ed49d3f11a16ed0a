.limit { display: grid; grid-template-columns: 8rem minmax(0, 1fr); align-items: center }
.limit input { width: 100%; min-height: 2rem }
#limit-hint { grid-column: 1 / -1; margin: 0; color: var(--muted-foreground); font-size: 0.8rem }
.limit small { display: block; color: var(--muted-foreground); overflow-wrap: anywhere }
.limit .cut-functions { color: var(--foreground); font-weight: 600 }
.limit-note { grid-column: 1 / -1; display: flex; align-items: center; justify-content: space-between; gap: 0.75rem }
.limit-note button { flex: none; min-height: 2.75rem }

header { display: flex; align-items: center; justify-content: space-between; margin-bottom: 0.4rem }
h2 { font-size: 1rem }

.choices { overflow: hidden; border: 1px solid var(--border); border-radius: var(--radius); background: var(--paper) }
.choices > * + * { border-top: 1px solid var(--border) }

.functions { margin-bottom: 0.75rem }

.choice, .function-choice {
  display: grid;
  grid-template-columns: auto minmax(1.5rem, auto) minmax(0, 1fr);
  align-items: center;
  align-content: center;
  gap: 0.5rem;
  width: 100%;
  min-height: 2.75rem;
  padding: 0.35rem 0.75rem;
  opacity: 1;
}

.function-choice { grid-template-columns: auto minmax(0, 1fr) }
.function-choice code { font-weight: 600 }

.choice > *, .function-choice > *, header > * { margin-block: 0; align-self: center }
.fate-selected { background: var(--marker-wash) }
.fate-supporting, .fate-added { background: var(--support-wash) }

.choice-number { color: var(--muted-foreground); font: 0.75rem var(--mono); text-align: end }
.choice-text { display: flex; flex-wrap: wrap; align-items: baseline; gap: 0 0.75rem }
.choice-text small { margin-left: auto; color: var(--muted-foreground); font-size: 0.75rem; overflow-wrap: anywhere }
code { padding: 0; border: 0; background: none; color: var(--foreground); font: 0.82rem/1.4 var(--mono); overflow-wrap: anywhere }

.unfold {
  display: block;
  width: 100%;
  min-height: 2rem;
  border-radius: 0;
  color: var(--primary-text);
  font-size: 0.8rem;
  text-align: center;
}
