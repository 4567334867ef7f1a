/* The answer looks like a station's departure board, in light and dark alike. */
.answer { display: grid; grid-template-columns: auto 1fr; align-items: center; gap: 0.25rem 1rem; padding: 1.25rem; border-radius: calc(var(--radius) * 1.5); color: white; background: #10294a }
.answer > p { grid-column: 1 / -1; margin: 0 }
.answer > .figure { grid-column: 1; font-size: 3.75rem; font-weight: 700; line-height: 1.05; letter-spacing: -0.03em; font-variant-numeric: tabular-nums }
.answer > .left { grid-column: 2; justify-self: end; padding: 0.3rem 0.7rem; border-radius: 1rem; font-weight: 650; white-space: nowrap; color: #06301a; background: #8be3ae }
.answer.is-soon > .left { color: #3b2600; background: #ffd166 }
.answer.is-urgent, .answer.stranded { background: #a81d13 }
.answer.is-urgent > .left { color: #a81d13; background: white }
.verdict { font-size: 1.6rem; font-weight: 700; line-height: 1.2 }

.answer.quiet { color: var(--foreground); background: var(--selected) }
.answer.quiet > p { grid-column: 2 }
.answer.quiet > :global(svg) { width: 1.75rem; height: 1.75rem; color: var(--primary-text) }

.other-way { display: flex; flex-wrap: wrap; justify-content: space-between; align-items: center; gap: 0.5rem; margin: 0 }

h2 { font-size: 1rem }

.opening-notice { display: block }
.opening-notice strong { display: block; font-size: 1.25rem }
