.trip { display: grid; grid-template-columns: minmax(0, 24rem) minmax(0, 1fr); gap: 2rem; align-items: start }
@media (width < 56rem) { .trip { grid-template-columns: minmax(0, 1fr) } }
select { min-height: 2.75rem; font-weight: 600 }
h2 { font-size: 1rem }

.departures { display: grid; grid-template-columns: repeat(auto-fill, minmax(8rem, 1fr)); gap: 0.5rem; margin: 0; padding: 0; list-style: none }
.departures li { margin: 0 }
.departures button { display: grid; justify-content: start; gap: 0; width: 100%; height: 100%; padding: 0.5rem 0.7rem; border: 1px solid var(--border); border-radius: var(--radius); text-align: start; background: var(--urgency-soft) }
.departures button[aria-pressed=true] { border-color: var(--primary); box-shadow: 0 0 0 1px var(--primary) }
.departures strong { font-size: 1.25rem; font-variant-numeric: tabular-nums }
.departures small { color: var(--urgency) }
.departures .is-cut_off strong { color: var(--muted-foreground) }
