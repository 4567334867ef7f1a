.times { display: flex; flex-wrap: wrap; gap: 0.35rem; margin: 0; padding: 0.25rem 0; list-style: none }
.times > li { display: flex; align-items: center; gap: 0.4rem; min-height: 2rem; margin: 0; padding: 0.15rem 0.5rem; border: 1px solid var(--border); border-radius: var(--radius); font-weight: 600; white-space: nowrap; font-variant-numeric: tabular-nums }
.times > .gone { font-weight: 400; color: var(--muted-foreground); background: var(--secondary) }
