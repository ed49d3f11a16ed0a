.chat {
  display: grid;
  grid-template-columns: minmax(0, 1fr);
  gap: 0.75rem;
  padding: 0.75rem 0.75rem 1rem;
  border-radius: var(--radius);
  background:
    radial-gradient(light-dark(#0000000f, #ffffff0d) 1px, transparent 1.5px) 0 0 / 14px 14px,
    light-dark(#e9e3d6, #1a2023);
}

h2 {
  justify-self: center;
  padding: 0.25rem 0.75rem;
  border-radius: 1rem;
  background: var(--paper);
  font-size: 0.8rem;
  font-weight: 500;
  letter-spacing: 0;
}

.bubble {
  padding: 0.7rem 0.75rem;
  border-radius: 0.9rem 0.2rem 0.9rem 0.9rem;
  background: light-dark(#dcf9d2, #0f4334);
  box-shadow: 0 1px 2px #0003;
  white-space: pre-wrap;
  overflow-wrap: anywhere;
}

p { margin: 0; font-size: 0.95rem; line-height: 1.45 }

.excerpt { margin-top: 0.5rem; font: 0.8rem/1.5 var(--mono); font-variant-ligatures: none }
.excerpt-row { display: grid; grid-template-columns: auto minmax(0, 1fr); margin: 0 -0.75rem; padding: 0 0.75rem }
.margin { white-space: pre }
.margin, .gap { color: light-dark(#4b6b4c, #9cc5b2) }
.selected, .selected .margin { background: var(--marker); color: var(--marker-ink) }
