h2 { font-size: clamp(1.6rem, 4vw, 2.1rem); line-height: 1.2; letter-spacing: -0.02em }
hgroup p { margin-top: 0.5rem }
mark { padding: 0 0.2em; border-radius: 0.25em; background: var(--marker); color: var(--marker-ink) }

.code-field { --code-min-height: 10rem; --code-max-height: 34dvh }

.examples { display: grid; gap: 0.5rem }
.examples h3 { font-size: 0.9rem; font-weight: 500; color: var(--muted-foreground) }
.examples button { justify-content: space-between; min-height: 2.875rem; background: var(--paper); text-align: start }
