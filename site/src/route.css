.route { display: grid; margin: 0; padding: 0; list-style: none }
.route > li { position: relative; display: grid; grid-template-columns: 2.75rem 1.75rem 1fr auto; align-items: start; gap: 0.6rem; margin: 0; padding-bottom: 1rem }
.route time { font-weight: 650; line-height: 1.75rem; font-variant-numeric: tabular-nums }
.route div { padding-top: 0.2rem }
.route small { display: block; color: var(--muted-foreground) }
.closes { margin-top: 0.2rem; font-size: 0.8rem; white-space: nowrap }
.closes:not(.badge) { color: var(--muted-foreground) }
.arrival { background: var(--success) }

/* The line that joins each step's sign to the next. */
.route > li:not(:last-child)::before { content: ""; position: absolute; inset: 1.75rem auto 0 calc(4.225rem - 1.5px); width: 3px; background: var(--kind, var(--muted-foreground)) }
