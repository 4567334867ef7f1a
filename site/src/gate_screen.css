.gates { display: grid; grid-template-columns: repeat(auto-fill, minmax(min(100%, 21rem), 1fr)); gap: 1rem; align-items: start }
.gate { display: grid; gap: 1rem }
.gate > * { margin: 0 }
.gate > header { display: flex; flex-wrap: wrap; align-items: center; gap: 0.25rem 0.75rem }
.gate hgroup { flex: 1 }
.gate header :global(.reason) { display: none }

/* These are pressed with gloves on. */
.gate :global(button), .gate :global(input) { min-height: 2.75rem }
.gate .large { width: 100%; min-height: 3.5rem; font-size: 1.1rem }

.gate-part { display: grid; gap: 0.6rem; padding-top: 0.9rem; border-top: 1px solid var(--border) }
.gate-part h3 { font-size: 1rem; font-weight: 500 }
.gate-part h3 strong { font-size: 1.3rem; font-variant-numeric: tabular-nums }
.gate-part h3 small { margin-inline-start: 0.5rem; color: var(--muted-foreground); font-weight: 400 }

.choices { display: grid; grid-template-columns: 1fr 1fr; gap: 0.4rem }
.choices.waits { grid-template-columns: repeat(6, 1fr) }
.choices [aria-pressed=true] { color: var(--primary-foreground); background: var(--primary) }
