.page {
  display: grid;
  grid-template: auto 1fr / minmax(0, 1fr);
  max-width: 72rem;
  min-height: 100dvh;
  margin: 0 auto;
  padding: 0 1rem;
}

header { display: flex; align-items: center; justify-content: space-between; min-height: 3.5rem }
h1 { margin: 0; display: flex; align-items: center; gap: 0.5rem; font-size: 1.15rem }
header button { margin: 0 -0.5rem 0 0; padding-inline: 0.5rem }

.logo {
  padding: 0.45rem 0.3rem;
  border-radius: 0.55rem;
  background: #0b5c40;
  color: var(--marker);
  font: 700 0.95rem/1 var(--mono);
}

main { display: flex; flex-direction: column }
.step { display: flex; flex: 1; flex-direction: column; gap: 1rem; padding-top: 1rem }

.steps { display: flex; gap: 0 }
.steps :global([role="tab"]) { flex: 1; justify-content: center; min-height: 2.75rem }

.step-number {
  width: 1.4rem;
  border-radius: 50%;
  background: var(--border);
  font-size: 0.8rem;
  line-height: 1.4rem;
  text-align: center;
}

.steps :global([aria-selected="true"]) .step-number { background: var(--primary); color: var(--primary-foreground) }

aside { display: none }
.waiting { padding: 6rem 1rem; color: var(--muted-foreground); text-align: center }

@media (min-width: 60rem) {
  .page { grid-template-columns: minmax(0, 1fr) 27rem; column-gap: 2.5rem; padding: 0.75rem 2rem 1rem }
  header { grid-column: 1 / -1 }
  main { align-self: start }

  aside {
    position: sticky;
    top: 1rem;
    display: block;
    align-self: start;
    max-height: calc(100dvh - 2rem);
    overflow-y: auto;
  }
}
