.picker { max-width: 24rem }
.villages { display: grid; grid-template-columns: repeat(auto-fit, minmax(min(100%, 20rem), 1fr)); gap: 1rem; align-items: start }
.village { display: flex; flex-direction: column; gap: 0.4rem }
.village > * { margin: 0 }
.village h2 { display: flex; align-items: center; gap: 0.5rem }
.village h3 { margin-top: 0.7rem; font-size: 0.75rem; letter-spacing: 0.05em; text-transform: uppercase }
.village ul { display: grid; gap: 0.25rem; padding: 0; list-style: none }
.village ul:empty { display: none }
.village li { margin: 0 }
.village .ended { display: flex; flex-wrap: wrap }

.cut-off { display: flex; align-items: baseline; gap: 0.7rem; padding: 0.4rem 0.6rem; border-radius: var(--radius); color: inherit; background: var(--urgency-soft); text-decoration: none }
.cut-off:hover { box-shadow: 0 0 0 1px var(--urgency) }
.cut-off time { font-weight: 700; font-variant-numeric: tabular-nums }
.cut-off div { flex: 1 }
.cut-off small { display: block; color: var(--muted-foreground) }
.left { font-weight: 650; white-space: nowrap; color: var(--urgency) }

.later .cut-off { padding-block: 0.15rem }
.later .cut-off div { display: flex; flex-wrap: wrap; justify-content: space-between; align-items: baseline; column-gap: 0.5rem }
.later strong { font-weight: 400 }
